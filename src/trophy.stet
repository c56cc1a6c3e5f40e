// Deals the loot around a trophy, which goes to whoever felled the giant. Here `credits` are in
// order, most first, and `feller` is a position in them.
import ./dealing { copies_in, deal, deal_by_credit, Dues, Piece, worth_of }
import ./giant { Worth }
import ./matching { matches, take_turns }
import ./redeal { closer }

// Returns a hand for each credit, as close to its due as can be found. Returns none if there's no
// trophy, or if it can't go to the feller without leaving someone with a worse hand than a member
// who has less credit.
pub fn deal_around(pieces: [Piece], credits: [Size], feller: Size) -> List<List<Piece>>? {
  require feller < credits.size
  proved require is_ranked(credits)

  claim if not pieces.any(piece => piece.trophy) { result is none }
  claim if pieces.any(piece => piece.trophy) and credits[feller] == credits[0] {
    result is not none
  }

  claim if result is some(dealt) {
    dealt.size == credits.size
      and dealt[feller].any(piece => piece.trophy)
      and follows_credit(dealt, credits)
      and every piece: Piece {
        copies_in(dealt, piece) == pieces.count(held => held == piece)
      }
  }

  found = try pieces.find_where(piece => piece.trophy)
  (prize, dues) = (pieces[found].worth, Dues(pieces, credits))
  var others = copy pieces, hands = List.filled(credits.size, List<Piece>())
  hands[feller].push(others.remove(found))
  prove every piece: Piece {
    copies_in(hands, piece) + others.count(held => held == piece)
      == pieces.count(held => held == piece)
  }

  // `closer` changes a few hands at a time, and can seldom shift the feller's far when many others
  // have to stay above or below it. So it gets up to three deals to start from: a free one, one
  // that has those ahead match the trophy, and one that has them match what the feller would get
  // with nothing marked.
  var deals = List<List<List<Piece>>>()
  freely = deal(hands, others, dues, (_, _, _) => true)
  if rank_around(freely, credits, feller) is some(ranked) { deals.push(ranked) }

  (worths, ahead) = (worths_in(others), credits.count(credit => credit > credits[feller]))
  if matches(worths, prize, ahead) is some(groups) {
    best_first = groups.sorted_by(group => -group.sum(worth => Int(worth)))
    deals.push(deal_groups(hands, others, best_first, dues, credits, feller))
  }

  unmarked = worth_of(deal_by_credit(pieces, credits)[feller])
  if groups_up_to(unmarked, worths, prize, ahead, feller) is some(groups) {
    deals.push(deal_groups(hands, others, groups, dues, credits, feller))
  }

  for start in copy deals {
    invariant every dealt in deals { is_deal(dealt, hands, others, credits, feller) }

    groups = closer(start.map(hand => worths_in(hand)), prize, dues, credits, feller)
    deals.push(deal_groups(hands, others, groups, dues, credits, feller))
  }

  closest = try deals.min_by(dealt => dues.miss(dealt))
  prove is_deal(closest, hands, others, credits, feller)
  closest
}

// The worth of each piece but the trophy.
fn worths_in(pieces: [Piece]) -> List<Worth> {
  pieces.filter(piece => not piece.trophy).map(piece => piece.worth)
}

// Returns a group that brings the feller's hand up to `level`, at their position, and one that
// matches it for each of those who are `ahead`. Returns none if taking turns doesn't make that
// many.
fn groups_up_to(
  level: Int,
  worths: [Worth],
  prize: Worth,
  ahead: Size,
  feller: Size,
) -> List<List<Worth>>? {
  var own = List<Worth>(), left = List<Worth>(), own_worth = Int(prize)
  for worth in worths.sorted_by(each => -each) {
    if own_worth + worth <= level {
      own.push(worth)
      own_worth += worth
    } else {
      left.push(worth)
    }
  }

  if own_worth < level and left.pop() is some(least) {
    own.push(least)
    own_worth += least
  }

  var groups = try take_turns(left, own_worth, ahead)
  groups.grow_to(feller, [])
  groups.push(own)
  groups
}

// Gives each hand the pieces that its group lists, which mustn't leave it on the wrong side of the
// feller's. Any other pieces are dealt so as to keep it that way.
fn deal_groups(
  take hands: List<List<Piece>>,
  others: [Piece],
  groups: [List<Worth>],
  dues: Dues,
  credits: [Size],
  feller: Size,
) -> List<List<Piece>> {
  require hands.size == credits.size and feller < credits.size
  proved require is_ranked(credits)
  claim is_deal(result, old hands, others, credits, feller)

  rest = hand_out(edit hands, others, groups)
  dealt = deal(hands, rest, dues, (worths, at, worth) => {
    keeps_place(worths, credits, feller, at, worth)
  })

  rank_around(dealt, credits, feller) else panic("nobody crossed the feller")
}

spec fn is_ranked(credits: [Size]) -> Bool {
  every one, credit in credits {
    every other in one..credits.size { credit >= credits[other] }
  }
}

// `dealt` follows credit, and is `hands` with all of `others` added.
spec fn is_deal(
  dealt: [List<Piece>],
  hands: [List<Piece>],
  others: [Piece],
  credits: [Size],
  feller: Size,
) -> Bool {
  follows_credit(dealt, credits)
    and feller < dealt.size
    and feller < hands.size
    and dealt[feller].starts_with(hands[feller])
    and every piece: Piece {
      copies_in(dealt, piece) == copies_in(hands, piece) + others.count(held => held == piece)
    }
}

spec fn follows_credit(hands: [List<Piece>], credits: [Size]) -> Bool {
  hands.size == credits.size and every one, credit in credits {
    every other, other_credit in credits {
      if credit > other_credit {
        hands[one].sum(piece => piece.worth) >= hands[other].sum(piece => piece.worth)
      }
    }
  }
}

// Gives each of the first hands the pieces that its group lists. Returns the other pieces.
fn hand_out(edit hands: List<List<Piece>>, pieces: [Piece], groups: [List<Worth>]) -> List<Piece> {
  claim hands.size == (old hands).size
  claim every at, hand in old hands { hands[at].starts_with(hand) }
  claim every piece: Piece {
    copies_in(hands, piece) + result.count(held => held == piece)
      == copies_in(old hands, piece) + pieces.count(held => held == piece)
  }

  var wanted_by = Map<Worth, List<Size>>()
  for at, group in reverse groups {
    for worth in group { wanted_by.get_or_insert(worth, []).push(at) }
  }

  var rest = List<Piece>()
  for piece in pieces {
    match wanted_by.get_or_insert(piece.worth, []).pop() {
      some(at) => hands[at].push(piece)
      none => rest.push(piece)
    }
  }

  rest
}

// Whether the hand at `at` may gain `worth`. Nobody with less credit may pass the feller, who only
// gains if there's nobody with more. No credit earns nothing.
fn keeps_place(worths: [Int], credits: [Size], feller: Size, at: Size, worth: Worth) -> Bool {
  if credits[at] == 0 { return false }
  if at == feller { return credits[feller] == credits[0] }
  credits[at] >= credits[feller] or worths[at] + worth <= worths[feller]
}

// The feller keeps their hand, and the best of the others goes to the most credit. Returns none if
// the feller's is then better than one with more credit, or worse than one with less.
fn rank_around(take hands: List<List<Piece>>, credits: [Size], feller: Size) -> List<List<Piece>>? {
  require hands.size == credits.size and feller < credits.size
  proved require is_ranked(credits)

  claim if result is some(dealt) {
    follows_credit(dealt, credits)
      and dealt[feller] == (old hands)[feller]
      and every piece: Piece { copies_in(dealt, piece) == copies_in(old hands, piece) }
  }

  own = hands.remove(feller)
  others = hands.sorted_by(hand => -worth_of(hand))
  var ranked = copy others
  ranked.insert(feller, own)
  prove every at, hand in ranked {
    at == feller or hand == others[if at < feller { at } else { at - 1 }]
  }

  prove is_permutation(ranked, old hands)

  own_worth = worth_of(own)
  for at, credit in credits {
    if credit > credits[feller] and worth_of(ranked[at]) < own_worth { return none }
    if credit < credits[feller] and worth_of(ranked[at]) > own_worth { return none }
  }

  ranked
}
