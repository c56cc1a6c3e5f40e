// Deals the loot around a trophy, which goes to whoever felled the giant. Here `credits` are in
// order, most first, and `feller` is a position in them.
import ./giant { Worth }
import ./loot { Piece, worth_of }
import ./matching { matches }

// Returns a hand for each credit. Returns none if there's no trophy, or if it can't go to the
// feller without leaving someone with a worse hand than a member who has less credit.
pub fn deal_around(pieces: [Piece], credits: [Size], feller: Size) -> List<List<Piece>>? {
  require feller < credits.size

  found = try pieces.find_where(piece => piece.trophy)
  var others = copy pieces, hands = List.filled(credits.size, List<Piece>())
  hands[feller].push(others.remove(found))

  // Dealing freely comes closest to everyone's due, so that's tried first.
  freely = rank_others(deal_rest(hands, others, credits, (_, _, _) => true), feller)
  if is_in_place(freely.map(hand => worth_of(hand)), credits, feller) { return freely }

  // Everyone with more credit needs the trophy's worth. Once they have it, the feller is in place,
  // and can be kept there, since whoever has the most credit can take any piece.
  ahead = credits.count(credit => credit > credits[feller])
  groups = try matches(others.map(piece => piece.worth), pieces[found].worth, ahead)
  rest = hand_out(edit hands, others, groups.sorted_by(group => -group.sum(worth => Int(worth))))
  carefully = rank_others(
    deal_rest(
      hands,
      rest,
      credits,
      (worths, at, worth) => keeps_place(worths, credits, feller, at, worth),
    ),
    feller,
  )

  if not is_in_place(carefully.map(hand => worth_of(hand)), credits, feller) {
    panic("the feller was kept in place")
  }

  carefully
}

// Gives each of the first hands the pieces that its group lists. Returns the other pieces.
fn hand_out(edit hands: List<List<Piece>>, pieces: [Piece], groups: [List<Worth>]) -> List<Piece> {
  var wanted_by = Map<Worth, List<Size>>()
  for at, group in reverse groups {
    for worth in group { wanted_by.get_or_insert(worth, []).push(at) }
  }

  var rest = List<Piece>()
  for piece in pieces {
    match wanted_by.get_or_insert(piece.worth, []).pop() {
      some(at) => hands[at].push(piece)
      none => rest.push(piece)
    }
  }

  rest
}

// Deals the best piece first, and each to the hand that's furthest short of its due, of those that
// may take it. `may_take` is given what each hand is worth, one's position and the piece's worth.
fn deal_rest(
  take hands: List<List<Piece>>,
  rest: [Piece],
  credits: [Size],
  may_take: fn([Int], Size, Worth) -> Bool,
) -> List<List<Piece>> {
  require hands.size == credits.size

  var worths = hands.map(hand => worth_of(hand))
  (all_worth, all_credit) = (worths.sum() + worth_of(rest), credits.sum(credit => Int(credit)))
  earners = List.filled_by(credits.size, at => at).filter(at => credits[at] > 0)
  for piece in rest.sorted_by(each => -each.worth) {
    // What each is owed is multiplied by all of the credit, which keeps it a whole number.
    neediest = earners
        .filter(at => may_take(worths, at, piece.worth))
        .max_by(at => credits[at] * all_worth - worths[at] * all_credit)
      else panic("whoever has the most credit can take it")
    hands[neediest].push(piece)
    worths[neediest] += piece.worth
  }

  hands
}

// Whether the feller is still in place once the hand at `at` has gained `worth`.
fn keeps_place(worths: [Int], credits: [Size], feller: Size, at: Size, worth: Worth) -> Bool {
  if at != feller {
    return credits[at] >= credits[feller] or worths[at] + worth <= worths[feller]
  }

  for other, credit in credits {
    if credit > credits[feller] and worths[other] < worths[feller] + worth { return false }
  }

  true
}

// The feller keeps their hand, and the best of the others goes to the most credit.
fn rank_others(take hands: List<List<Piece>>, feller: Size) -> List<List<Piece>> {
  require feller < hands.size

  own = hands.remove(feller)
  var ranked = hands.sorted_by(hand => -worth_of(hand))
  ranked.insert(feller, own)
  ranked
}

// Whether the feller's hand is no better than any with more credit, and no worse than any with
// less.
fn is_in_place(worths: [Int], credits: [Size], feller: Size) -> Bool {
  for at, credit in credits {
    if credit > credits[feller] and worths[at] < worths[feller] { return false }
    if credit < credits[feller] and worths[at] > worths[feller] { return false }
  }

  true
}
