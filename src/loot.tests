import random
import ./dealing { worth_of }
import ./giant { Worth }

fn hoard(worths: [Worth]) -> List<Piece> {
  pieces_of(worths.map(worth => Lot { name: "gem", worth, count: 1 }))
}

// The members are named "0", "1" and so on.
fn members(credits: [Size]) -> Map<Text, Size> {
  var named = Map<Text, Size>()
  for at, credit in credits { named["{at}"] = credit }
  named
}

// Each member's name, and the worth of each of their pieces.
fn dealt(worths: [Worth], credits: [Size]) -> Text {
  divide(hoard(worths), members(credits), "0")
    .map(share => "{share.member}={share.pieces.map(piece => piece.worth)}")
    .join(" ")
}

test dealt {
  [1, 1, 1, 1], [100, 300]   => "1=[1, 1, 1] 0=[1]"
  [10, 10, 10, 10], [51, 49] => "0=[10, 10] 1=[10, 10]"  // A narrow lead doesn't take everything.
  [90], [1, 3, 2]            => "1=[90] 2=[] 0=[]"
  [9, 1], [5, 5]             => "0=[9] 1=[1]"
  [5, 5, 5], [7, 0]          => "0=[5, 5, 5] 1=[]"
  [5, 4, 4], [51, 49]        => "0=[4, 4] 1=[5]"  // Dealing alone would give the leader just the 5.
}

test "pieces are numbered through the whole hoard" {
  pieces =
    pieces_of([Lot { name: "coin", worth: 1, count: 2 }, Lot { name: "axe", worth: 9, count: 1 }])
  expect pieces.map(piece => "{piece.number} {piece.name} {piece.worth}")
    == ["1 coin 1", "2 coin 1", "3 axe 9"]
}

test "just the first piece of a marked entry is the trophy" {
  coins = Lot { name: "coin", worth: 1, count: 2 }
  expect pieces_of([coins, Lot { ..coins, trophy: true }, coins]).map(piece => piece.trophy)
    == [false, false, true, false, false, false]
}

type Credit = Size where it <= 64_000_000  // more damage than any raid can do in its week
type SomeCredit = Credit where it > 0

test "a share is within one piece of its exact due, and no credit earns nothing" (
  worths: List<Worth>,
  first: SomeCredit,
  others: List<Credit>,
) {
  shares = divide(hoard(worths), members(others + [first]), "{others.size}")
  (all_worth, all_credit) =
    (i128(worth_of(hoard(worths))), i128(shares.sum(share => Int(share.credit))))
  best_piece = worths.max() else 0
  for share in shares {
    gap = all_credit * worth_of(share.pieces) - all_worth * share.credit
    expect -all_credit * best_piece <= gap <= all_credit * best_piece
    expect share.credit > 0 or share.pieces.is_empty()
  }
}

// How loot was divided before there were trophies. Each share is a member and their pieces'
// numbers.
fn divided_as_before(pieces: [Piece], credits: [Size]) -> List<(Text, List<Size>)> {
  ranked = members(credits).entry_list().sorted_by(entry => -entry.value)
  (all_worth, all_credit) = (worth_of(pieces), credits.sum(credit => Int(credit)))
  var hands = List.filled(ranked.size, List<Piece>())
  for piece in pieces.sorted_by(each => -each.worth) {
    owed = List.filled_by(
      hands.size,
      at => ranked[at].value * all_worth - worth_of(hands[at]) * all_credit,
    )
    hands[owed.find_max_by(amount => amount) else panic("there's a member")].push(piece)
  }

  hands.sort_by(hand => -worth_of(hand))
  List.filled_by(hands.size, at => (copy ranked[at].key, hands[at].map(piece => piece.number)))
}

test "loot with no trophy is divided as it was before, whoever fells the giant" (
  worths: List<Worth>,
  earlier: List<Credit>,
  own: SomeCredit,
  later: List<Credit>,
) {
  credits = earlier + [own] + later
  shares = divide(hoard(worths), members(credits), "{earlier.size}")
  expect shares.map(share => (copy share.member, share.pieces.map(piece => piece.number)))
    == divided_as_before(hoard(worths), credits)
}

// ## Trophies

fn hoard_with(prize: Worth, worths: [Worth]) -> List<Piece> {
  others = worths.map(worth => Lot { name: "gem", worth, count: 1 })
  pieces_of(others + [Lot { name: "crown", worth: prize, count: 1, trophy: true }])
}

// Each member's name and the worth of their share, with a star if it has the trophy.
fn dealt_around(prize: Worth, worths: [Worth], credits: [Size], feller: Size) -> Text {
  divide(hoard_with(prize, worths), members(credits), "{feller}")
    .map(share => {
      star = if share.pieces.any(piece => piece.trophy) { "*" } else { "" }
      "{share.member}={worth_of(share.pieces)}{star}"
    })
    .join(" ")
}

test dealt_around {
  3, [1, 1, 1, 1, 1, 1, 1], [6, 4], 1 => "0=6 1=4*"
  3, [1, 1, 1], [9, 1], 1             => "0=3 1=3*"  // More credit may earn the same.
  4, [1, 1, 1], [9, 1], 1             => "0=6* 1=1"  // It never earns less.
  4, [1, 1, 1], [5, 5], 1             => "0=3 1=4*"  // Equal credit may.
  4, [], [5, 5], 1                    => "0=0 1=4*"
  2, [1, 1, 1], [5, 5], 1             => "0=3 1=2*"
  1, [5, 5], [7, 0], 0                => "0=11* 1=0"
}

test "the deal bends to keep the trophy with the feller" {
  // Those ahead are raised to the trophy's worth, above their due.
  expect dealt_around(3, List.filled(7, Worth(1)), [80, 11, 9], 2) == "0=4 1=3 2=3*"

  // Only 5, 3 and 2, and 4, 4 and 2, match it twice.
  expect dealt_around(10, [5, 4, 4, 3, 2, 2], [50, 40, 10], 2) == "0=10 1=10 2=10*"

  // The feller does without a piece that would put them ahead, or takes one to stay ahead.
  expect dealt_around(1, [10, 10], [51, 49], 1) == "0=20 1=1*"
  expect dealt_around(3, [10, 10], [34, 33, 32, 0], 0) == "0=13* 1=10 2=0 3=0"
  expect dealt_around(3, [10], [51, 49], 0) == "0=13* 1=0"
}

fn gems(kinds: [(Size, Worth)]) -> List<Worth> {
  kinds.flat_map(((count, worth)) => List.filled(count, worth))
}

// Who has the trophy. There's always just one.
fn winner_of(shares: [Share]) -> Text {
  shares
    .filter(share => share.pieces.any(piece => piece.trophy))
    .map(share => share.member)
    .join(" ")
}

test "the feller wins a trophy that 22 others can easily match" {
  worths = gems([(10, 70), (8, 60), (13, 55), (8, 20), (10, 15), (25, 5)])
  credits: List<Size> = [Size(600)] + List.filled(21, Size(200)) + [Size(100)]
  shares = divide(hoard_with(100, worths), members(credits), "22")
  expect winner_of(shares) == "22"
  expect shares.all(share => worth_of(share.pieces) >= worth_of(shares[22].pieces))
}

// Whether any way of adding these pieces to hands of these worths follows credit.
fn can_follow_credit(totals: [Int], worths: [Worth], credits: [Size]) -> Bool {
  if worths.first() is some(worth) {
    for at in 0..totals.size {
      var next = copy totals
      next[at] += worth
      if can_follow_credit(next, worths[1..], credits) { return true }
    }

    return false
  }

  for one, credit in credits {
    for other, other_credit in credits {
      if credit > other_credit and totals[one] < totals[other] { return false }
    }
  }

  true
}

// The sum of each share's distance from its due, times all of the credit to keep it whole.
fn miss_of(worths: [Int], credits: [Size]) -> Int {
  (all_worth, all_credit) = (worths.sum(), credits.sum(credit => Int(credit)))
  List.filled_by(worths.size, at => (worths[at] * all_credit - credits[at] * all_worth).abs()).sum()
}

// The same for the division of this loot, whose trophy has to go to the feller.
fn miss_around(prize: Worth, worths: [Worth], credits: [Size], feller: Size) -> Int {
  shares = divide(hoard_with(prize, worths), members(credits), "{feller}")
  expect winner_of(shares) == "{feller}"
  miss_of(shares.map(share => worth_of(share.pieces)), shares.map(share => share.credit))
}

test "a trophy leaves nobody with nothing needlessly" {
  credits: [Size] = [600, 600, 500, 400, 400, 200, 100]
  expect miss_around(300, gems([(3, 400), (12, 50)]), credits, 2) / 2_800 == 250
}

test "a feller with the most credit doesn't take the best piece as well, needlessly" {
  worths = gems([(1, 600), (3, 100)])
  expect dealt_around(500, worths, [600, 500, 500, 400], 0) == "0=600* 1=600 2=100 3=100"
}

test "the best raider pays for a trophy that the others can just match" {
  expect dealt_around(700, gems([(13, 100)]), [600, 200, 100], 2) == "0=1300* 1=500 2=200"
  expect dealt_around(300, gems([(9, 100)]), [600, 200, 200, 100], 3) == "0=300 1=300 2=300 3=300*"
}

test "the feller gets the trophy just when some division allows it" {
  var rng = random.new(19)
  for _ in 0..3_000 {
    var credits: List<Size> = List.filled_by(1 + rng.below(4), _ => rng.below(6))
    feller = rng.below(credits.size)
    credits[feller] += 1
    prize = 1 + rng.below(12)
    worths: List<Worth> = List.filled_by(rng.below(8), _ => 1 + rng.below(10))

    pieces = hoard_with(prize, worths)
    shares = divide(pieces, members(credits), "{feller}")
    winners = shares.filter(share => share.pieces.any(piece => piece.trophy))
    totals = List.filled_by(credits.size, at => if at == feller { prize } else { 0 })
    if can_follow_credit(totals, worths, credits) {
      expect winners.map(share => share.member) == ["{feller}"]
    } else {
      expect shares.map(share => (copy share.member, share.pieces.map(piece => piece.number)))
        == divided_as_before(pieces, credits)
    }
  }
}

// Tries every division that gives the feller the trophy. Returns the least miss of those that
// follow credit, or none if none does. `credits` are in order, most first.
fn least_miss(prize: Worth, worths: [Worth], credits: [Size], feller: Size) -> Int? {
  // Each is the feller's worth and then the others', which can only go to them in order.
  var divisions = Set.of([[Int(prize)] + List.filled(credits.size - 1, 0)])
  for worth in worths {
    var next = Set<List<Int>>()
    for division in divisions {
      for at in 0..credits.size {
        var grown = copy division
        grown[at] += worth
        grown[1..].sort_by(total => -total)
        next.add(grown)
      }
    }

    divisions = next
  }

  divisions
    .filter_map(division => {
      totals = division[1..feller + 1] + [division[0]] + division[feller + 1..]
      if can_follow_credit(totals, [], credits) { miss_of(totals, credits) } else { none }
    })
    .min()
}

// Some have ties, and some are far apart.
fn draw_credits(edit rng: random.Rng, count: Size) -> List<Size> {
  most = if rng.chance(0.5) { 6 } else { 3_000 }
  List.filled_by(count, _ => Size(1 + rng.below(most))).sorted_by(credit => -credit)
}

// Lesser pieces are commoner.
fn draw_worths(edit rng: random.Rng, count: Size, kinds: Size) -> List<Worth> {
  choices = List.filled_by(kinds, _ => Worth(1 + rng.below(1 + rng.below(600)))).sorted()
  List.filled_by(count, _ => choices[min(rng.below(kinds), rng.below(kinds))])
}

test "with up to five raiders and eight pieces, no division misses by less" {
  var rng = random.new(28)
  for _ in 0..3_000 {
    var credits = draw_credits(edit rng, 1 + rng.below(5))
    (feller, prize) = (rng.below(credits.size), 1 + rng.below(400))
    if credits.size < 5 and rng.chance(0.2) { credits.push(0) }
    worths = draw_worths(edit rng, rng.below(8), 1 + rng.below(20))
    if least_miss(prize, worths, credits, feller) is some(least) {
      expect miss_around(prize, worths, credits, feller) == least
    }
  }
}

// That percentage of the loot's whole worth, scaled as a miss is.
fn percent_of(percent: Int, prize: Worth, worths: [Worth], credits: [Size]) -> Int {
  worth_of(hoard_with(prize, worths)) * credits.sum(credit => Int(credit)) * percent / 100
}

test "with up to eight raiders and 17 pieces, no division misses by much less" {
  set_time_limit(120s)
  var rng = random.new(28)
  for _ in 0..200 {
    credits = draw_credits(edit rng, 4 + rng.below(5))
    (feller, prize) = (rng.below(credits.size), 1 + rng.below(400))
    worths = draw_worths(edit rng, 8 + rng.below(9), 1 + rng.below(4))
    if least_miss(prize, worths, credits, feller) is some(least) {
      expect miss_around(prize, worths, credits, feller)
        <= least + percent_of(1, prize, worths, credits)
    }
  }
}

test "in a large raid where everyone could have just their due, they come close to it" {
  set_time_limit(120s)
  var rng = random.new(28)
  for _ in 0..100 {
    // Everyone's credit is the worth of a run of these pieces, and the feller's has the trophy too.
    (raiders, each_has) = (6 + rng.below(95), 1 + rng.below(1 + rng.below(50)))
    (feller, prize) = (rng.below(raiders), 1 + rng.below(400))
    worths = draw_worths(edit rng, raiders * each_has, 1 + rng.below(8))
    var credits = worths.chunks(each_has).map(run => Size(run.sum(worth => Int(worth))))
    credits[feller] += prize
    expect miss_around(prize, worths, credits, feller) <= percent_of(1, prize, worths, credits)
  }
}

test "with a trophy, every piece is won once, by some credit, and shares follow credit" (
  prize: Worth,
  worths: List<Worth>,
  earlier: List<Credit>,
  own: SomeCredit,
  later: List<Credit>,
) {
  pieces = hoard_with(prize, worths)
  shares = divide(pieces, members(earlier + [own] + later), "{earlier.size}")
  expect shares.flat_map(share => share.pieces).sorted_by(piece => piece.number) == pieces
  for share in shares {
    expect share.credit > 0 or share.pieces.is_empty()
    expect shares.all(
      other => other.credit >= share.credit or worth_of(other.pieces) <= worth_of(share.pieces)
    )
  }
}

test "a trophy that fits the feller's due leaves each share within two coins of its own" {
  var rng = random.new(19)
  for _ in 0..500 {
    credits: List<Size> = List.filled_by(1 + rng.below(12), _ => 1 + rng.below(100))
    (feller, coin) = (rng.below(credits.size), 1 + rng.below(20))
    (all_credit, count) = (credits.sum(credit => Int(credit)), rng.below(200))
    prize = 1 + rng.below(max(coin * count * credits[feller] / all_credit, 1))
    all_worth = prize + coin * count
    for share in divide(
      hoard_with(prize, List.filled(count, Worth(coin))),
      members(credits),
      "{feller}",
    ) {
      gap = all_credit * worth_of(share.pieces) - all_worth * share.credit
      expect gap.abs() <= 2 * coin * all_credit
    }
  }
}
