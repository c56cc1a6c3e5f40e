// Deals pieces of loot into hands, by what each hand is due. Pieces can't be cut, so a hand is
// measured by their total worth. There's a hand for each of `credits`, at the same position.
import ./giant { Worth }

// `number` tells a piece from others like it.
pub data Piece { number: Size, name: Text, worth: Worth, trophy: Bool = false }

pub fn worth_of(pieces: [Piece]) -> Int { pieces.sum(piece => piece.worth) }

pub spec fn copies_in(hands: [List<Piece>], piece: Piece) -> Int {
  hands.sum(hand => hand.count(held => held == piece))
}

// A hand's due is the loot's whole worth, times its part of the credit. To keep that a whole
// number, every amount that these methods return is multiplied by all of the credit.
pub type Dues { of_hands: List<Int>, all_credit: Int }

pub fn Dues.new(pieces: [Piece], credits: [Size]) -> Dues {
  all_worth = worth_of(pieces)
  Dues {
    of_hands: credits.map(credit => credit * all_worth),
    all_credit: credits.sum(credit => Int(credit)),
  }
}

pub fn Dues.due(self, at: Size) -> Int { @of_hands[at] }

pub fn Dues.scaled(self, worth: Int) -> Int { worth * @all_credit }

// How far short of its due the hand at `at` is, if it has this worth.
fn Dues.owed(self, at: Size, worth: Int) -> Int { @due(at) - @scaled(worth) }

// A deal's miss is the sum of each hand's distance from its due.
pub fn Dues.miss(self, hands: [List<Piece>]) -> Int {
  List.filled_by(hands.size, at => @owed(at, worth_of(hands[at])).abs()).sum()
}

// Dealing comes close to everyone's due, but can leave two hands the wrong way round. So the hands
// are then ranked, and the best goes to the most credit, which has to be first in `credits`.
pub fn deal_by_credit(pieces: [Piece], credits: [Size]) -> List<List<Piece>> {
  claim result.size == credits.size
  claim every piece: Piece {
    copies_in(result, piece) == pieces.count(held => held == piece)
  }

  claim every one, hand in result {
    every other in one..result.size {
      hand.sum(piece => piece.worth) >= result[other].sum(piece => piece.worth)
    }
  }

  empty_hands = List.filled(credits.size, List<Piece>())
  deal(empty_hands, pieces, Dues(pieces, credits), (_, _, _) => true)
    .sorted_by(hand => -worth_of(hand))
}

// Adds the best piece first, and each to the hand that's furthest short of its due, of those that
// may take it. `may_take` is given what each hand is worth, one's position and the piece's worth,
// and has to let some hand take each piece.
pub fn deal(
  take hands: List<List<Piece>>,
  pieces: [Piece],
  dues: Dues,
  may_take: fn([Int], Size, Worth) -> Bool,
) -> List<List<Piece>> {
  claim result.size == (old hands).size
  claim every at, hand in old hands { result[at].starts_with(hand) }
  claim every piece: Piece {
    copies_in(result, piece) == copies_in(old hands, piece) + pieces.count(held => held == piece)
  }

  var worths = hands.map(hand => worth_of(hand))
  var owed = List.filled_by(hands.size, at => dues.owed(at, worths[at]))
  best_first = pieces.sorted_by(piece => -piece.worth)
  for dealt, piece in best_first {
    invariant every one: Piece {
      copies_in(hands, one)
        == copies_in(old hands, one) + best_first[..dealt].count(held => held == one)
    }

    taker = neediest(owed, at => may_take(worths, at, piece.worth))
      else panic("some hand may take each piece")
    hands[taker].push(piece)
    worths[taker] += piece.worth
    owed[taker] = dues.owed(taker, worths[taker])
  }

  hands
}

// The position that's owed the most, of those that are allowed. A tie goes to the first.
fn neediest(owed: [Int], is_allowed: fn(Size) -> Bool) -> Size? {
  var found: Size? = none, most = Int.min_value()
  for at, amount in owed {
    if amount > most and is_allowed(at) {
      found = at
      most = amount
    }
  }

  found
}
