// Brings a deal around a trophy closer to everyone's due, by dealing a few of its hands again at a
// time. A deal's miss is the sum of each hand's distance from its due. Here `credits` are in order,
// most first, and `feller` is a position in them.
import random
import ./dealing { Dues }
import ./giant { Worth }

const hands_per_pool = 5  // the most that are dealt again at once

// A raid is searched in full if its hands fit in one pool, and it has no more pieces than this.
const small_raid_pieces = 8

// A larger one gets rounds, each of which deals one pool again. They run inside the felling visit's
// change, which other writes wait for.
const rounds_per_hand = 100
const retries_per_round = 200  // steps, beyond those that it takes to deal them once
const steps_for_all_rounds = 400_000

// Each of `hands` has the worths of its pieces, apart from the trophy. None with more credit than
// the feller may be worth less than theirs, nor any with less credit be worth more. The result
// keeps to that, with the same pieces, but its other hands may be out of order among themselves.
pub fn closer(
  take hands: List<List<Worth>>,
  prize: Worth,
  dues: Dues,
  credits: [Size],
  feller: Size,
) -> List<List<Worth>> {
  is_small = 1 + hands.sum(hand => hand.size) <= small_raid_pieces
  earners = List.filled_by(credits.count(credit => credit > 0), at => at)
  var deal = Deal(hands, prize, dues, credits, feller)
  if is_small and earners.size <= hands_per_pool {
    deal.redeal(earners, retries: none)
    return deal.hands
  }

  // The seed is fixed, so that the shares depend on nothing but the raid.
  var rng = random.new(0)
  for round in 0..rounds_per_hand * earners.size {
    if deal.steps >= steps_for_all_rounds { break }
    count = min(2 + round % (hands_per_pool - 1), earners.size)
    deal.redeal(rng.sample(earners, count), retries: retries_per_round)
  }

  deal.hands
}

// Where a hand stands. Its `due` and `worth` are scaled by Dues. The feller's hand is both above
// and below itself, and one with equal credit is neither.
data Seat {
  due: Int,
  worth: Int,
  is_above: Bool,  // whether it has to be worth at least as much as the feller's
  is_below: Bool,  // or at most as much
}

type Deal { hands: List<List<Worth>>, seats: List<Seat>, feller: Size, dues: Dues, steps: Int = 0 }

fn Deal.new(
  take hands: List<List<Worth>>,
  prize: Worth,
  dues: Dues,
  credits: [Size],
  feller: Size,
) -> Deal {
  var worths = hands.map(hand => hand.sum(worth => Int(worth)))
  worths[feller] += prize
  seats = List.filled_by(credits.size, at => Seat {
    due: dues.due(at),
    worth: dues.scaled(worths[at]),
    is_above: at == feller or credits[at] > credits[feller],
    is_below: at == feller or credits[at] < credits[feller],
  })

  Deal { hands, seats, feller, dues }
}

fn Deal.scaled(self, worths: [Worth]) -> Int { @dues.scaled(worths.sum(worth => Int(worth))) }

// Pools the chosen hands and deals them again, if it finds a way that misses by less. With no limit
// on `retries`, that's the least.
fn Deal.redeal(edit self, chosen: [Int], retries: Int?) {
  @steps += chosen.size
  gaps = chosen.map(at => @seats[at].worth - @seats[at].due)
  (miss, surplus) = (gaps.sum(gap => gap.abs()), gaps.sum())
  if miss == surplus.abs() { return }  // None is over its due, or none is under.

  pool = chosen.flat_map(at => @hands[at]).sorted_by(worth => -worth)
  kinds = pool.chunks_by(worth => worth)
  (lowest, highest) = @room_for_feller(chosen)
  emptied = chosen.map(at => Seat { ..@seats[at], worth: @seats[at].worth - @scaled(@hands[at]) })
  var search = PoolSearch {
    worths: kinds.map(kind => @dues.scaled(kind[0])),
    left: kinds.map(kind => Int(kind.size)),
    seats: emptied,
    lowest,
    highest,
    surplus,
    step_limit: retries.map(steps => steps + kinds.size * chosen.size),
    best_miss: miss,
  }

  search.deal_from(0, 0, @scaled(pool))
  @steps += pool.size + search.steps
  counts = search.best_counts else return
  for seat, at in chosen {
    @hands[at].clear()
    for kind, alike in kinds {
      @hands[at].grow_by(counts[kind * chosen.size + seat], alike[0])
    }

    @seats[at].worth = emptied[seat].worth + @scaled(@hands[at])
  }
}

// The least and the most that the feller's hand can be worth, if only the chosen hands change.
fn Deal.room_for_feller(self, chosen: [Int]) -> (Int, Int) {
  if not chosen.has(@feller) { return (@seats[@feller].worth, @seats[@feller].worth) }
  var lowest = 0, highest = Int.max_value()
  for at, seat in @seats {
    if chosen.has(at) { continue }
    if seat.is_below { lowest = max(lowest, seat.worth) }
    if seat.is_above { highest = min(highest, seat.worth) }
  }

  (lowest, highest)
}

// Searches for the closest way to deal a pool of hands again. Pieces of one worth are a kind. A
// step gives a seat its count of one kind, and the best kind is dealt first.
type PoolSearch {
  worths: List<Int>,  // of each kind, scaled as a seat's is
  left: List<Int>,    // how many of each kind are in no hand
  seats: List<Seat>,
  lowest: Int,  // and `highest`: what the feller's hand can be worth
  highest: Int,
  surplus: Int,            // how far the seats together will be over their due
  counts: List<Int> = [],  // of each step so far
  steps: Int = 0,
  step_limit: Int?,
  best_miss: Int,
  best_counts: List<Int>? = none,
}

// How far from a seat's due its count of a kind is tried, nearest first. With `small_raid_pieces`,
// one of which is the trophy, that's every count.
const offsets: List<Int> =
  List.filled_by(2 * small_raid_pieces - 1, at => if at % 2 == 0 { -at / 2 } else { (at + 1) / 2 })

// Goes on from this seat's turn at this kind. `undealt` is the worth of all that's left.
// allow(may-not-terminate): each level moves on a seat, and there are 5 for each of at most 100 kinds
fn PoolSearch.deal_from(edit self, kind: Size, seat: Size, undealt: Int) {
  @steps += 1
  least = @least_miss(kind, seat, undealt) else return
  if least >= @best_miss { return }
  if kind == @worths.size {
    @best_miss = least
    @best_counts = copy @counts
    return
  }

  // The last seat takes what the others have left.
  if seat == @seats.size - 1 { return @give(kind, seat, @left[kind], undealt) }

  fitting = ((@aim_of(@seats[seat]) - @seats[seat].worth) / @worths[kind]).clamp(0, @left[kind])
  for offset in offsets {
    if least >= @best_miss or (@step_limit is some(limit) and @steps >= limit) { return }
    if 0 <= fitting + offset <= @left[kind] { @give(kind, seat, fitting + offset, undealt) }
  }
}

// Tries giving the seat this many of the kind, and then takes them back.
fn PoolSearch.give(edit self, kind: Size, seat: Size, count: Int, undealt: Int) {
  worth = count * @worths[kind]
  @left[kind] -= count
  @seats[seat].worth += worth
  @counts.push(count)
  if seat + 1 < @seats.size {
    @deal_from(kind, seat + 1, undealt - worth)
  } else {
    @deal_from(kind + 1, 0, undealt - worth)
  }

  _ = @counts.pop()
  @seats[seat].worth -= worth
  @left[kind] += count
}

// The least that the feller's hand can now end up worth.
fn PoolSearch.level(self) -> Int {
  var level = @lowest
  for seat in @seats {
    if seat.is_below { level = max(level, seat.worth) }
  }

  level
}

// A seat's due, or as near to that as the feller's hand lets it be.
fn PoolSearch.aim_of(self, seat: Seat) -> Int {
  if seat.is_above { return max(seat.due, @level()) }
  if seat.is_below { min(seat.due, @highest) } else { seat.due }
}

// No way of going on from here misses by less, and once all is dealt it's the miss. Returns none if
// every way would leave a hand on the wrong side of the feller's.
fn PoolSearch.least_miss(self, kind: Size, turn: Size, undealt: Int) -> Int? {
  level = @level()
  if level > @highest { return none }

  // Those who have had their turn at this kind can only get the lesser ones.
  lesser = if kind < @worths.size { undealt - @left[kind] * @worths[kind] } else { 0 }
  var over = 0, needed = 0, passed_under = 0, passed_needed = 0
  for at, seat in @seats {
    need = if seat.is_above { max(level - seat.worth, 0) } else { 0 }
    over += max(seat.worth + need - seat.due, 0)
    needed += need
    if at < turn {
      passed_under += max(seat.due - seat.worth, 0)
      passed_needed += need
    }
  }

  if needed > undealt or passed_needed > lesser { return none }

  // In the end the miss is `over + under`, and the surplus is `over - under`.
  under = max(passed_under - lesser, 0)
  max(2 * over - @surplus, 2 * under + @surplus)
}
