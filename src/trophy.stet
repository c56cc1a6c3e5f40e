// Deals the loot around a trophy, which goes to whoever felled the giant. Here `credits` are in
// order, most first, and `feller` is a position in them.
import ./loot { Piece, worth_of }

// Returns a hand for each credit. Returns none if there's no trophy, or if it can't go to the
// feller without leaving someone with a worse hand than a member who has less credit.
pub fn deal_around(pieces: [Piece], credits: [Size], feller: Size) -> List<List<Piece>>? {
  require feller < credits.size

  var others = copy pieces, hands = List.filled(credits.size, List<Piece>())
  hands[feller].push(others.remove(try pieces.find_where(piece => piece.trophy)))

  dealt = rank_others(deal_rest(hands, others, credits), feller)
  if is_in_place(dealt, credits, feller) { dealt } else { none }
}

// Deals the best piece first, and each to the hand that's furthest short of its due.
fn deal_rest(take hands: List<List<Piece>>, rest: [Piece], credits: [Size]) -> List<List<Piece>> {
  require hands.size == credits.size

  // What each is owed is multiplied by all of the credit, which keeps it a whole number.
  worths = hands.map(hand => worth_of(hand))
  (all_worth, all_credit) = (worths.sum() + worth_of(rest), credits.sum(credit => Int(credit)))
  var owed = List.filled_by(hands.size, at => credits[at] * all_worth - worths[at] * all_credit)
  for piece in rest.sorted_by(each => -each.worth) {
    at = owed.find_max_by(amount => amount) else panic("there's at least one hand")
    hands[at].push(piece)
    owed[at] -= piece.worth * all_credit
  }

  hands
}

// The feller keeps their hand, and the best of the others goes to the most credit.
fn rank_others(take hands: List<List<Piece>>, feller: Size) -> List<List<Piece>> {
  require feller < hands.size

  own = hands.remove(feller)
  var ranked = hands.sorted_by(hand => -worth_of(hand))
  ranked.insert(feller, own)
  ranked
}

// Whether the feller's hand is no better than any with more credit, and no worse than any with
// less.
fn is_in_place(hands: [List<Piece>], credits: [Size], feller: Size) -> Bool {
  own = worth_of(hands[feller])
  for at, credit in credits {
    if credit > credits[feller] and worth_of(hands[at]) < own { return false }
    if credit < credits[feller] and worth_of(hands[at]) > own { return false }
  }

  true
}
