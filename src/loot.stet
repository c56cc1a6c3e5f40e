// Divides a fallen giant's loot. The work is done by these modules, each of which uses only those
// below it:
// - trophy.stet deals around a trophy. It makes a few deals, improves them, and keeps the closest.
// - matching.stet searches for pieces with which others can match the trophy.
// - redeal.stet searches for a way to bring a deal closer to everyone's due.
// - dealing.stet works out those dues, and has the plain deal, which is all that's needed when
//   there's no trophy.
import ./dealing { deal_by_credit, Piece }
import ./growth { Lot }
import ./trophy { deal_around }

pub data Share { member: Text, credit: Size, pieces: List<Piece> }

// A share can be empty, even for some credit. That isn't a win, so it binds nobody.
pub fn Share.is_win(self) -> Bool { not @pieces.is_empty() }

// Numbers the pieces from 1, in the designer's order. The trophy is the first of its entry.
pub fn pieces_of(hoard: [Lot]) -> List<Piece> {
  claim result.size == hoard.sum(lot => lot.count)
  claim every at, piece in result { piece.number == at + 1 }
  claim result.map(piece => (piece.name, piece.worth, piece.trophy)) == hoard.flat_map(
    lot => range_list(0, lot.count).map(at => (lot.name, lot.worth, lot.trophy and at == 0))
  )
  claim result.count(piece => piece.trophy) == hoard.count(lot => lot.trophy and lot.count > 0)

  var pieces = List<Piece>()
  for done, lot in hoard {
    invariant pieces.count(piece => piece.trophy)
      == hoard[..done].count(each => each.trophy and each.count > 0)

    spec earlier = pieces.count(piece => piece.trophy)
    for at in 0..lot.count {
      invariant pieces.count(piece => piece.trophy)
        == earlier + if lot.trophy and at > 0 { 1 } else { 0 }

      trophy = lot.trophy and at == 0
      pieces.push(Piece { number: pieces.size + 1, name: lot.name, worth: lot.worth, trophy })
    }
  }

  pieces
}

// Returns a share for each member, most credit first. A tie goes to whoever is first in `credits`.
// Any trophy goes to `feller` if a deal is found in which greater credit still earns no less. If
// there's none, or the search for one gives up, the trophy is dealt like any other piece.
pub fn divide(pieces: [Piece], credits: Map<Text, Size>, feller: Str) -> List<Share> {
  require not credits.is_empty()

  // Each member has one share, which is for their own credit.
  claim is_permutation(result.map(share => share.member), credits.keys())
  claim every share in result { credits.get(share.member) == share.credit }

  // No piece is lost, given twice or made up.
  claim every piece: Piece {
    result.sum(share => share.pieces.count(held => held == piece))
      == pieces.count(held => held == piece)
  }

  // Greater credit never earns a smaller share.
  claim every one in result {
    every other in result {
      if one.credit > other.credit {
        one.pieces.sum(piece => piece.worth) >= other.pieces.sum(piece => piece.worth)
      }
    }
  }

  // With no trophy, the hands are dealt by credit alone.
  claim if not pieces.any(piece => piece.trophy) {
    result.map(share => share.pieces) == deal_by_credit(pieces, result.map(share => share.credit))
  }

  // A trophy goes to the feller. Or else someone has more credit, and the hands are dealt as if
  // there were no trophy.
  claim if pieces.any(piece => piece.trophy) {
    (any share in result {
      share.member == feller and share.pieces.any(piece => piece.trophy)
    })
      or (result.map(share => share.pieces)
          == deal_by_credit(pieces, result.map(share => share.credit))
        and any share in result { share.credit > (credits.get(feller) else 0) })
  }

  ranked = credits.entry_list().sorted_by(entry => -entry.value)
  amounts = ranked.map(entry => entry.value)
  feller_at =
    ranked.find_where(entry => entry.key == feller) else panic("a felling blow earns credit")
  hands = deal_around(pieces, amounts, feller_at) else deal_by_credit(pieces, amounts)
  shares = List.filled_by(ranked.size, at => {
    Share { member: ranked[at].key, credit: ranked[at].value, pieces: hands[at] }
  })

  prove shares.map(share => share.member) == ranked.map(entry => entry.key)
  proof permutation_map(ranked, credits.entry_list(), entry => entry.key)
  prove shares.map(share => share.pieces) == hands
  prove every piece: Piece {
    shares.sum(share => share.pieces.count(held => held == piece))
      == hands.sum(hand => hand.count(held => held == piece))
  }

  shares
}
