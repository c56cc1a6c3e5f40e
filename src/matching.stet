// Finds separate groups of pieces that each match a prize, by being worth at least as much. That's
// bin covering, for which no fast, exact method is known.
import ./giant { Worth }

// The search runs inside the felling visit's change, which fails if it takes about a second. It
// only backtracks when the pieces have less to spare than one piece for each group.
const steps_to_find_groups = 100_000

// Returns `count` groups, each as the worths of its pieces. Returns none if there aren't that many,
// or if the search runs out of steps and taking turns doesn't make them either.
pub fn matches(worths: [Worth], prize: Worth, count: Size) -> List<List<Worth>>? {
  claim if count == 0 { result is not none }

  search_for(worths, prize, count) else take_turns(worths, prize, count)
}

// Each group in turn takes the best piece that's left, and then the least ones until it has enough.
pub fn take_turns(worths: [Worth], prize: Int, count: Size) -> List<List<Worth>>? {
  var left = Deque<Worth>(), groups = List<List<Worth>>()
  for worth in worths.sorted() { left.push_back(worth) }
  for _ in 0..count {
    var group: List<Worth> = [try left.pop_back()]
    var short = prize - group[0]
    while short > 0 {
      least = try left.pop_front()
      group.push(least)
      short -= least
    }

    groups.push(group)
  }

  groups
}

fn search_for(worths: [Worth], prize: Worth, count: Size) -> List<List<Worth>>? {
  claim if count == 0 { result is not none }

  // A piece that's worth more than the prize makes a group by itself. Those are used last, since
  // they overshoot.
  var large = worths.filter(worth => worth > prize).sorted_by(worth => -worth)
  var search = GroupSearch(worths.filter(worth => worth <= prize), prize)
  if not search.add_groups(max(count - large.size, 0)) { return none }
  while search.groups.size < count {
    if not search.add_groups(1) {
      search.groups.push([large.pop() else panic("there's one for each missing group")])
    }
  }

  search.groups
}

// Pieces of one worth are a kind, and it doesn't matter which of them is used.
type GroupSearch {
  prize: Worth,
  worths: List<Worth>,  // of each kind, best first
  left: List<Size>,     // how many of each kind are in no group
  groups: List<List<Worth>> = [],
  // a number of groups, and a `left` that can't make them
  dead_ends: Set<(Size, List<Size>)> = Set(),
  steps: Size = 0,
}

fn GroupSearch.new(worths: [Worth], prize: Worth) -> GroupSearch {
  best_first = worths.sorted_by(worth => -worth)
  kinds = best_first.chunks_by(worth => worth)
  GroupSearch { prize, worths: kinds.map(kind => kind[0]), left: kinds.map(kind => kind.size) }
}

// What's left of this kind and the lesser ones.
fn GroupSearch.worth_from(self, first: Size) -> Int {
  var total = 0
  for kind in first..@worths.size { total += @worths[kind] * @left[kind] }
  total
}

// Adds `count` groups, or returns false and adds none.
// allow(may-not-terminate): each level uses up a piece, and a raid has at most 5,000
fn GroupSearch.add_groups(edit self, count: Size) -> Bool {
  claim if count == 0 { result }

  if count == 0 { return true }
  spare = @worth_from(0) - count * @prize
  if spare < 0 or @dead_ends.has((count, @left)) { return false }

  // If there's any answer, there's one that uses the best piece. Its group first tries to waste no
  // more than its part of what's spare, so that the first groups don't starve the last.
  best = @left.find_where(left => left > 0) else panic("they're worth at least the prize")
  @groups.push([])
  if @add_piece(best, @prize, spare / count, count - 1)
      or (count > 1 and @add_piece(best, @prize, spare, count - 1)) {
    return true
  }

  _ = @groups.pop()
  @dead_ends.add((count, @left))
  false
}

// Adds a piece of this kind to the last group, which is `short` of the prize and may pass it by
// `waste`. Then it finishes that group, and adds `later` others. If it can't, it adds nothing.
fn GroupSearch.add_piece(edit self, kind: Size, short: Int, waste: Int, later: Size) -> Bool {
  @steps += 1
  if @steps > steps_to_find_groups { return false }

  (group, still_short) = (@groups.size - 1, short - @worths[kind])
  @left[kind] -= 1
  @groups[group].push(@worths[kind])
  if still_short <= 0 {
    if -still_short <= waste and @add_groups(later) { return true }
  } else {
    for next in @choices(kind, still_short) {
      if @add_piece(next, still_short, waste, later) { return true }
    }
  }

  _ = @groups[group].pop()
  @left[kind] += 1
  false
}

// The kinds to try next in a group, which is filled best first. Of those that would finish it, only
// the least needs trying.
fn GroupSearch.choices(self, first: Size, short: Int) -> List<Size> {
  var kinds = List<Size>()
  if @worth_from(first) < short { return kinds }
  for kind in first..@worths.size {
    if @left[kind] == 0 { continue }
    if @worths[kind] >= short { kinds.clear() }
    kinds.push(kind)
  }

  kinds
}
