fn hoard(worths: [Worth]) -> List<Piece> {
  pieces_of(worths.map(worth => Lot { name: "gem", worth, count: 1 }))
}

// The members are named "0", "1" and so on.
fn members(credits: [Size]) -> Map<Text, Size> {
  var named = Map<Text, Size>()
  for at, credit in credits { named["{at}"] = credit }
  named
}

// Each member's name, and the worth of each of their pieces.
fn dealt(worths: [Worth], credits: [Size]) -> Text {
  divide(hoard(worths), members(credits), "0")
    .map(share => "{share.member}={share.pieces.map(piece => piece.worth)}")
    .join(" ")
}

test dealt {
  [1, 1, 1, 1], [100, 300]   => "1=[1, 1, 1] 0=[1]"
  [10, 10, 10, 10], [51, 49] => "0=[10, 10] 1=[10, 10]"  // A narrow lead doesn't take everything.
  [90], [1, 3, 2]            => "1=[90] 2=[] 0=[]"
  [9, 1], [5, 5]             => "0=[9] 1=[1]"
  [5, 5, 5], [7, 0]          => "0=[5, 5, 5] 1=[]"
  [5, 4, 4], [51, 49]        => "0=[4, 4] 1=[5]"  // Dealing alone would give the leader just the 5.
}

test "pieces are numbered through the whole hoard" {
  pieces =
    pieces_of([Lot { name: "coin", worth: 1, count: 2 }, Lot { name: "axe", worth: 9, count: 1 }])
  expect pieces.map(piece => "{piece.number} {piece.name} {piece.worth}")
    == ["1 coin 1", "2 coin 1", "3 axe 9"]
}

test "just the first piece of a marked entry is the trophy" {
  coins = Lot { name: "coin", worth: 1, count: 2 }
  expect pieces_of([coins, Lot { ..coins, trophy: true }, coins]).map(piece => piece.trophy)
    == [false, false, true, false, false, false]
}

type Credit = Size where it <= 64_000_000  // more damage than any raid can do in its week
type SomeCredit = Credit where it > 0

test "a share is within one piece of its exact due, and no credit earns nothing" (
  worths: List<Worth>,
  first: SomeCredit,
  others: List<Credit>,
) {
  shares = divide(hoard(worths), members(others + [first]), "{others.size}")
  (all_worth, all_credit) =
    (i128(worth_of(hoard(worths))), i128(shares.sum(share => Int(share.credit))))
  best_piece = worths.max() else 0
  for share in shares {
    gap = all_credit * worth_of(share.pieces) - all_worth * share.credit
    expect -all_credit * best_piece <= gap <= all_credit * best_piece
    expect share.credit > 0 or share.pieces.is_empty()
  }
}

// How loot was divided before there were trophies. Each share is a member and their pieces'
// numbers.
fn divided_as_before(pieces: [Piece], credits: [Size]) -> List<(Text, List<Size>)> {
  ranked = members(credits).entry_list().sorted_by(entry => -entry.value)
  (all_worth, all_credit) = (worth_of(pieces), credits.sum(credit => Int(credit)))
  var hands = List.filled(ranked.size, List<Piece>())
  for piece in pieces.sorted_by(each => -each.worth) {
    owed = List.filled_by(
      hands.size,
      at => ranked[at].value * all_worth - worth_of(hands[at]) * all_credit,
    )
    hands[owed.find_max_by(amount => amount) else panic("there's a member")].push(piece)
  }

  hands.sort_by(hand => -worth_of(hand))
  List.filled_by(hands.size, at => (copy ranked[at].key, hands[at].map(piece => piece.number)))
}

test "loot with no trophy is divided as it was before, whoever fells the giant" (
  worths: List<Worth>,
  earlier: List<Credit>,
  own: SomeCredit,
  later: List<Credit>,
) {
  credits = earlier + [own] + later
  shares = divide(hoard(worths), members(credits), "{earlier.size}")
  expect shares.map(share => (copy share.member, share.pieces.map(piece => piece.number)))
    == divided_as_before(hoard(worths), credits)
}

// ## Trophies

fn hoard_with(prize: Worth, worths: [Worth]) -> List<Piece> {
  others = worths.map(worth => Lot { name: "gem", worth, count: 1 })
  pieces_of(others + [Lot { name: "crown", worth: prize, count: 1, trophy: true }])
}

// Each member's name and the worth of their share, with a star if it has the trophy.
fn dealt_around(prize: Worth, worths: [Worth], credits: [Size], feller: Size) -> Text {
  divide(hoard_with(prize, worths), members(credits), "{feller}")
    .map(share => {
      star = if share.pieces.any(piece => piece.trophy) { "*" } else { "" }
      "{share.member}={worth_of(share.pieces)}{star}"
    })
    .join(" ")
}

test dealt_around {
  3, [1, 1, 1, 1, 1, 1, 1], [6, 4], 1 => "0=6 1=4*"
  3, [1, 1, 1], [9, 1], 1             => "0=3 1=3*"  // More credit may earn the same.
  4, [1, 1, 1], [9, 1], 1             => "0=6* 1=1"  // It never earns less.
  4, [1, 1, 1], [5, 5], 1             => "0=3 1=4*"  // Equal credit may.
  4, [], [5, 5], 1                    => "0=0 1=4*"
  2, [1, 1, 1], [5, 5], 1             => "0=3 1=2*"
  1, [5, 5], [7, 0], 0                => "0=11* 1=0"
}
