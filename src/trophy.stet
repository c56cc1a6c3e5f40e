// Deals the loot around a trophy, which goes to whoever felled the giant. Here `credits` are in
// order, most first, and `feller` is a position in them. Those with more credit are "ahead".
import ./dealing { copies_in, deal, deal_by_credit, Dues, Piece, worth_of }
import ./giant { Worth }
import ./matching { matches, take_turns }
import ./redeal { closer }

// Returns a hand for each credit, as close to its due as can be found. Returns none if there's no
// trophy, or if it finds no way to give each of those ahead as much as the feller. There may be a
// way even so, since `matches` gives up on a long search.
pub fn deal_around(pieces: [Piece], credits: [Size], feller: Size) -> List<List<Piece>>? {
  require feller < credits.size
  proved require is_ranked(credits)

  claim if not pieces.any(piece => piece.trophy) { result is none }
  claim if pieces.any(piece => piece.trophy) and credits[feller] == credits[0] {
    result is not none
  }

  claim if result is some(dealt) {
    dealt.size == credits.size
      and dealt[feller].any(piece => piece.trophy)
      and follows_credit(dealt, credits)
      and every piece: Piece {
        copies_in(dealt, piece) == pieces.count(held => held == piece)
      }
  }

  found = try pieces.find_where(piece => piece.trophy)
  var others = copy pieces
  trophy = others.remove(found)
  dealer = Dealer { trophy, others, credits: copy credits, feller, dues: Dues(pieces, credits) }

  // `improved` changes a few hands at a time, and can seldom shift the feller's far when many
  // others have to stay above or below it. So it gets up to three different deals to start from.
  var starts = List<List<List<Piece>>>()
  if dealer.deal_freely() is some(dealt) { starts.push(dealt) }
  if dealer.deal_to_match_trophy() is some(dealt) { starts.push(dealt) }
  worth_if_unmarked = worth_of(deal_by_credit(pieces, credits)[feller])
  if dealer.deal_to_match(worth_if_unmarked) is some(dealt) { starts.push(dealt) }

  var closest = copy try starts.min_by(start => dealer.dues.miss(start))
  for start in starts {
    invariant dealer.is_fair(closest)

    improved = dealer.improved(start)
    if dealer.dues.miss(improved) < dealer.dues.miss(closest) { closest = improved }
  }

  closest
}

// What every deal of this loot has in common.
type Dealer { trophy: Piece, others: List<Piece>, credits: List<Size>, feller: Size, dues: Dues }
  where feller < credits.size
  claim is_ranked(@credits)

// Pieces that are set aside for one hand, by their worths.
data Pick { hand: Size, worths: List<Worth> }

// The first group is for the first hand, and so on.
fn picks_in_order(groups: [List<Worth>]) -> List<Pick> {
  List.filled_by(groups.size, hand => Pick { hand, worths: groups[hand] })
}

// The worth of each piece but the trophy.
fn worths_in(pieces: [Piece]) -> List<Worth> {
  pieces.filter(piece => not piece.trophy).map(piece => piece.worth)
}

fn Dealer.count_ahead(self) -> Size { @credits.count(credit => credit > @credits[@feller]) }

// ## The three starting deals, and the improvement of one

// Deals by what's due alone. Returns none if that leaves a hand on the wrong side of the feller's.
fn Dealer.deal_freely(self) -> List<List<Piece>>? {
  claim if result is some(dealt) { @is_fair(dealt) }

  rank_around(deal(@trophy_alone(), @others, @dues, (_, _, _) => true), @credits, @feller)
}

// Each of those ahead first gets the trophy's worth. Returns none if no way to do that is found.
fn Dealer.deal_to_match_trophy(self) -> List<List<Piece>>? {
  claim if result is some(dealt) { @is_fair(dealt) }
  claim if @credits[@feller] == @credits[0] { result is not none }

  groups = try matches(worths_in(@others), @trophy.worth, @count_ahead())
  @deal_after(picks_in_order(groups.sorted_by(group => -group.sum(worth => Int(worth)))))
}

// The feller's hand is first brought up to `level`, and each of those ahead takes a turn to match
// it. Returns none if the pieces run short.
fn Dealer.deal_to_match(self, level: Int) -> List<List<Piece>>? {
  claim if result is some(dealt) { @is_fair(dealt) }

  var own = List<Worth>(), left = List<Worth>(), own_worth = Int(@trophy.worth)
  for worth in worths_in(@others).sorted_by(each => -each) {
    if own_worth + worth <= level {
      own.push(worth)
      own_worth += worth
    } else {
      left.push(worth)
    }
  }

  if own_worth < level and left.pop() is some(least) {
    own.push(least)
    own_worth += least
  }

  groups = try take_turns(left, own_worth, @count_ahead())
  @deal_after(picks_in_order(groups) + [Pick { hand: @feller, worths: own }])
}

// The same pieces, in hands that miss their dues by no more than `start` does.
fn Dealer.improved(self, start: [List<Piece>]) -> List<List<Piece>> {
  claim @is_fair(result)

  worths = start.map(hand => worths_in(hand))
  @deal_after(picks_in_order(closer(worths, @trophy.worth, @dues, @credits, @feller)))
}

// ## The steps of a deal

// The hands before any other piece is dealt.
fn Dealer.trophy_alone(self) -> List<List<Piece>> {
  claim result.size == @credits.size and result[@feller] == [@trophy]
  claim every piece: Piece {
    copies_in(result, piece) == if piece == @trophy { 1 } else { 0 }
  }

  var hands = List.filled(@credits.size, List<Piece>())
  hands[@feller].push(@trophy)
  hands
}

// Hands out the picks, which mustn't leave a hand on the wrong side of the feller's. Any other
// pieces are dealt so as to keep it that way.
fn Dealer.deal_after(self, picks: [Pick]) -> List<List<Piece>> {
  claim @is_fair(result)

  var hands = @trophy_alone()
  rest = hand_out(edit hands, @others, picks)
  dealt = deal(hands, rest, @dues, (worths, at, worth) => @keeps_order(worths, at, worth))
  rank_around(dealt, @credits, @feller) else panic("nobody crossed the feller")
}

// Gives each hand the pieces that were picked for it. Returns the other pieces.
fn hand_out(edit hands: List<List<Piece>>, pieces: [Piece], picks: [Pick]) -> List<Piece> {
  claim hands.size == (old hands).size
  claim every at, hand in old hands { hands[at].starts_with(hand) }
  claim every piece: Piece {
    copies_in(hands, piece) + result.count(held => held == piece)
      == copies_in(old hands, piece) + pieces.count(held => held == piece)
  }

  var wanted_by = Map<Worth, List<Size>>()
  for pick in reverse picks {
    for worth in pick.worths { wanted_by.get_or_insert(worth, []).push(pick.hand) }
  }

  var rest = List<Piece>()
  for piece in pieces {
    match wanted_by.get_or_insert(piece.worth, []).pop() {
      some(at) => hands[at].push(piece)
      none => rest.push(piece)
    }
  }

  rest
}

// Whether the hand at `at` can gain `worth` and stay in order with the feller's. Nobody with less
// credit may pass the feller, who only gains if nobody is ahead. No credit earns nothing.
fn Dealer.keeps_order(self, worths: [Int], at: Size, worth: Worth) -> Bool {
  if @credits[at] == 0 { return false }
  if at == @feller { return @credits[at] == @credits[0] }
  @credits[at] >= @credits[@feller] or worths[at] + worth <= worths[@feller]
}

// The feller keeps their hand, and the best of the others goes to the most credit. Returns none if
// the feller's is then better than one with more credit, or worse than one with less.
fn rank_around(take hands: List<List<Piece>>, credits: [Size], feller: Size) -> List<List<Piece>>? {
  require hands.size == credits.size and feller < credits.size
  proved require is_ranked(credits)

  claim if result is some(dealt) {
    follows_credit(dealt, credits)
      and dealt[feller] == (old hands)[feller]
      and every piece: Piece { copies_in(dealt, piece) == copies_in(old hands, piece) }
  }

  own = hands.remove(feller)
  others = hands.sorted_by(hand => -worth_of(hand))
  var ranked = copy others
  ranked.insert(feller, own)
  prove every at, hand in ranked {
    at == feller or hand == others[if at < feller { at } else { at - 1 }]
  }

  prove is_permutation(ranked, old hands)

  own_worth = worth_of(own)
  for at, credit in credits {
    if credit > credits[feller] and worth_of(ranked[at]) < own_worth { return none }
    if credit < credits[feller] and worth_of(ranked[at]) > own_worth { return none }
  }

  ranked
}

// ## The terms of the claims

// The feller has the trophy, each other piece is in one hand, and the hands follow credit.
spec fn Dealer.is_fair(self, dealt: [List<Piece>]) -> Bool {
  follows_credit(dealt, @credits) and dealt[@feller].starts_with([@trophy]) and every piece: Piece {
    copies_in(dealt, piece)
      == @others.count(held => held == piece) + if piece == @trophy { 1 } else { 0 }
  }
}

spec fn follows_credit(hands: [List<Piece>], credits: [Size]) -> Bool {
  hands.size == credits.size and every one, credit in credits {
    every other, other_credit in credits {
      if credit > other_credit {
        hands[one].sum(piece => piece.worth) >= hands[other].sum(piece => piece.worth)
      }
    }
  }
}

spec fn is_ranked(credits: [Size]) -> Bool {
  every one, credit in credits {
    every other in one..credits.size { credit >= credits[other] }
  }
}
