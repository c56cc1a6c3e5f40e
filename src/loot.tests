fn hoard(worths: [Worth]) -> List<Piece> {
  pieces_of(worths.map(worth => Lot { name: "gem", worth, count: 1 }))
}

// The members are named "0", "1" and so on.
fn members(credits: [Size]) -> Map<Text, Size> {
  var named = Map<Text, Size>()
  for at, credit in credits { named["{at}"] = credit }
  named
}

// Each member's name, and the worth of each of their pieces.
fn dealt(worths: [Worth], credits: [Size]) -> Text {
  divide(hoard(worths), members(credits))
    .map(share => "{share.member}={share.pieces.map(piece => piece.worth)}")
    .join(" ")
}

test dealt {
  [1, 1, 1, 1], [100, 300]   => "1=[1, 1, 1] 0=[1]"
  [10, 10, 10, 10], [51, 49] => "0=[10, 10] 1=[10, 10]"  // A narrow lead doesn't take everything.
  [90], [1, 3, 2]            => "1=[90] 2=[] 0=[]"
  [9, 1], [5, 5]             => "0=[9] 1=[1]"
  [5, 5, 5], [7, 0]          => "0=[5, 5, 5] 1=[]"
  [5, 4, 4], [51, 49]        => "0=[4, 4] 1=[5]"  // Dealing alone would give the leader just the 5.
}

test "pieces are numbered through the whole hoard" {
  pieces =
    pieces_of([Lot { name: "coin", worth: 1, count: 2 }, Lot { name: "axe", worth: 9, count: 1 }])
  expect pieces.map(piece => "{piece.number} {piece.name} {piece.worth}")
    == ["1 coin 1", "2 coin 1", "3 axe 9"]
}

test "just the first piece of a marked entry is the trophy" {
  coins = Lot { name: "coin", worth: 1, count: 2 }
  expect pieces_of([coins, Lot { ..coins, trophy: true }, coins]).map(piece => piece.trophy)
    == [false, false, true, false, false, false]
}

type Credit = Size where it <= 64_000_000  // more damage than any raid can do in its week
type SomeCredit = Credit where it > 0

test "a share is within one piece of its exact due, and no credit earns nothing" (
  worths: List<Worth>,
  first: SomeCredit,
  others: List<Credit>,
) {
  shares = divide(hoard(worths), members(others + [first]))
  (all_worth, all_credit) =
    (i128(worth_of(hoard(worths))), i128(shares.sum(share => Int(share.credit))))
  best_piece = worths.max() else 0
  for share in shares {
    gap = all_credit * worth_of(share.pieces) - all_worth * share.credit
    expect -all_credit * best_piece <= gap <= all_credit * best_piece
    expect share.credit > 0 or share.pieces.is_empty()
  }
}
