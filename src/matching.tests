import random

fn found(worths: [Worth], prize: Worth, count: Size) -> Text {
  if matches(worths, prize, count) is some(groups) { "{groups}" } else { "none" }
}

test found {
  [], 5, 0                  => "[]"
  [], 5, 1                  => "none"
  [5, 5], 5, 2              => "[[5], [5]]"
  [4, 4, 4], 6, 2           => "none"      // They add up to enough, but can't be cut.
  [9, 3, 2], 5, 1           => "[[3, 2]]"  // A piece that overshoots is used last.
  [9, 7, 3, 2], 5, 2        => "[[3, 2], [7]]"
  [3, 3, 2, 2, 2], 6, 2     => "[[3, 3], [2, 2, 2]]"
  [5, 4, 4, 3, 2, 2], 10, 2 => "[[5, 3, 2], [4, 4, 2]]"  // Taking the best that fits gives 5, 4, 2.
}

// Whether the groups could all reach the prize, by trying each piece in each of them.
fn can_match(worths: [Worth], prize: Worth, totals: [Int]) -> Bool {
  if totals.all(total => total >= prize) { return true }
  worth = worths.first() else return false
  for at, total in totals {
    if total >= prize or totals[..at].has(total) { continue }
    var next = copy totals
    next[at] += worth
    if can_match(worths[1..], prize, next) { return true }
  }

  false
}

fn expect_sound(groups: [List<Worth>], worths: [Worth], prize: Worth, count: Size) {
  expect groups.size == count and groups.all(group => group.sum(worth => Int(worth)) >= prize)
  used = groups.flat_map(group => group)
  for worth in Set.of(used) {
    expect used.count(each => each == worth) <= worths.count(each => each == worth)
  }
}

test "groups are found just when trying every way finds them" {
  var rng = random.new(19)
  for _ in 0..3_000 {
    prize = 1 + rng.below(30)
    worths: List<Worth> = List.filled_by(rng.below(12), _ => 1 + rng.below(prize + 2))

    // This many groups leave the least to spare.
    count = max(worths.sum(worth => Int(worth)) / prize - rng.below(2), 0)
    groups = matches(worths, prize, count)
    expect (groups is not none) == can_match(worths, prize, List.filled(count, 0))
    if groups is some(each) { expect_sound(each, worths, prize, count) }
  }
}

// How many players get the prize's worth, if each in turn takes the best piece that's left and then
// the least ones.
fn served_in_turn(worths: [Worth], prize: Worth) -> Size {
  var left = worths.sorted(), served = 0
  while left.pop() is some(best) {
    var total = Int(best)
    while total < prize and not left.is_empty() { total += left.remove(0) }
    if total >= prize { served += 1 }
  }

  served
}

test "in a large hoard, as many groups are found as taking turns would make" {
  var rng = random.new(19)
  best = each(75, 120)
  for _ in 0..1_000 {
    kinds = List.filled_by(10, _ => List.filled(5 + rng.below(20), Worth(1 + rng.below(best))))
    worths = kinds.flat_map(kind => kind)
    count = served_in_turn(worths, 100)
    expect_sound(matches(worths, 100, count) else [], worths, 100, count)
  }
}

test "99 groups are found with nothing to spare" {
  // The only ways to make 100 of these are 45, 30 and 25, or four 25s.
  worths: List<Worth> =
    List.filled(60, Worth(45)) + List.filled(60, Worth(30)) + List.filled(216, Worth(25))
  expect_sound(matches(worths, 100, 99) else [], worths, 100, 99)
}

test "one group can take all of the largest loot" {
  worths = List.filled(4_999, Worth(1))
  expect matches(worths, 4_999, 1) == [worths] and matches(worths, 5_000, 1) is none
}

test "a hopeless search runs out of steps" {
  // The worths are even and the prize is odd, so each group wastes at least 1 of the 97 to spare.
  worths: List<Worth> = List.filled_by(4_950, at => 19_000 + 2 * (at % 99)) + [196]
  var search = GroupSearch(worths, 954_901)
  expect search.worth_from(0) == 99 * 954_901 + 97
  expect not search.add_groups(99) and search.groups.is_empty()
  expect steps_to_find_groups < search.steps < 2 * steps_to_find_groups
}
