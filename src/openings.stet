// The ropes, frost and cracks that are waiting on a giant.
import server/store
import ./giant { OpeningKind }

const max_openings = 1_000  // on one giant at one time

pub data Opening { number: Size, kind: OpeningKind, part: Text, maker: Text, expires_at: Moment }

pub table lifetime(kind: OpeningKind) -> Duration {
  :rope  => 72h
  :frost => 12h
  :crack => 36h
}

// `open` is oldest first. `made` counts every opening there has been, and so is the next one's
// number.
pub type Board { pub readonly open: List<Opening> = [], pub readonly made: Size = 0 }
  claim every opening in @open { opening.number < @made }
  claim every at in 1..@open.size { @open[at - 1].number < @open[at].number }
  claim every method { @follows(old self) }

pub Board is store.Row

pub fn Board.new() -> Board { Board {} }

// No opening has been altered since `earlier`, and none that was gone by then has come back.
pub spec fn Board.follows(self, earlier: Board) -> Bool {
  @made >= earlier.made
    and every opening in @open { earlier.open.has(opening) or opening.number >= earlier.made }
}

// 1 for an opening that's waiting or hasn't been made yet, and 0 for one that's gone.
pub spec fn Board.uses_left(self, number: Int) -> Int {
  if number >= @made or any opening in @open { opening.number == number } { 1 } else { 0 }
}

// The oldest of these openings that's of this kind, is on this part, was left by someone else and
// hasn't expired.
pub spec fn on_offer(
  open: [Opening],
  kind: OpeningKind,
  part: Str,
  user: Str,
  now: Moment,
) -> Opening? {
  at = try open.find_where(each => {
    each.kind == kind and each.part == part and each.maker != user and now < each.expires_at
  })

  open[at]
}

// Returns none if the board is full.
pub fn Board.leave(edit self, kind: OpeningKind, part: Str, maker: Str, now: Moment) -> Opening? {
  if @open.size >= max_openings { return none }
  opening = Opening { number: @made, kind, part, maker, expires_at: now + lifetime(kind) }
  @open.push(opening)
  @made += 1
  opening
}

// Uses up the oldest opening of this kind on this part. Nobody can use their own.
fn Board.use(edit self, kind: OpeningKind, part: Str, user: Str, now: Moment) -> Opening? {
  claim (result is not none) == (old @open).any(opening => opening.suits(kind, part, user, now))
  claim result == on_offer(old @open, kind, part, user, now)
  claim if result is some(used) { @open == (old @open).filter(opening => opening != used) }
  claim if result is none { @open == old @open }
  claim every other: OpeningKind {
    other == kind
      or on_offer(@open, other, part, user, now) == on_offer(old @open, other, part, user, now)
  }

  claim if result is some(used) {
    (old @open).has(used)
      and now < used.expires_at
      and used.maker != user
      and not @holds(used.number)
  }

  proof numbers_rise(@open)
  opening = copy try @open.first_where(each => each.suits(kind, part, user, now))
  @open.retain(other => other.number != opening.number)
  prove every other: OpeningKind {
    other == kind
      or on_offer(@open, other, part, user, now) == on_offer(old @open, other, part, user, now)
  } by {
    still_on_offer(old @open, opening, other, part, user, now)
  }

  opening
}

// Returns none if any of them is missing, by when it may have used up the others.
pub fn Board.use_each(
  edit self,
  kinds: [OpeningKind],
  part: Str,
  user: Str,
  now: Moment,
) -> List<Opening>? {
  proved require every later in 0..kinds.size {
    every at in 0..later { kinds[at] != kinds[later] }
  }

  // It takes what's on offer for each kind, and leaves all the rest.
  claim (result is not none)
    == every kind in kinds { on_offer(old @open, kind, part, user, now) is not none }
  claim if result is some(used) {
    used.size == kinds.size
      and every at, kind in kinds { on_offer(old @open, kind, part, user, now) == used[at] }
      and @open == (old @open).filter(opening => not used.has(opening))
  }

  claim every opening in @open { (old @open).has(opening) }
  claim if result is some(used) {
    used.map(opening => opening.kind) == kinds and every opening in used { opening.part == part }
  }

  claim if result is some(used) {
    every opening in used {
      (old @open).has(opening) and now < opening.expires_at and opening.maker != user
    }
      and every number: Int {
        used.count(opening => opening.number == number) + @uses_left(number)
          <= (old self).uses_left(number)
      }
  }

  var used = List<Opening>()
  for done, kind in kinds {
    invariant used.size == done
    invariant every at in 0..done { on_offer(old @open, kinds[at], part, user, now) == used[at] }
    invariant every at in done..kinds.size {
      on_offer(@open, kinds[at], part, user, now) == on_offer(old @open, kinds[at], part, user, now)
    }

    invariant @open == (old @open).filter(opening => not used.has(opening))

    spec earlier = used
    used.push(try @use(kind, part, user, now))
    proof one_more_gone(old @open, earlier, used[done])
  }

  used
}

fn Opening.suits(self, kind: OpeningKind, part: Str, user: Str, now: Moment) -> Bool {
  @kind == kind and @part == part and @maker != user and now < @expires_at
}

spec fn Board.holds(self, number: Int) -> Bool { @open.any(opening => opening.number == number) }

pub fn Board.expire(edit self, now: Moment) {
  proof numbers_rise(@open)
  @open.retain(opening => now < opening.expires_at)
}

pub fn Board.clear_part(edit self, part: Str) {
  proof numbers_rise(@open)
  @open.retain(opening => opening.part != part)
}

// Board's claim only compares neighbors, since it's tested each time that a raid is read from disk.
proof fn numbers_rise(open: [Opening]) {
  require every at in 1..open.size { open[at - 1].number < open[at].number }
  claim every later in 0..open.size {
    every at in 0..later { open[at].number < open[later].number }
  }
}

proof fn still_on_offer(
  open: [Opening],
  gone: Opening,
  kind: OpeningKind,
  part: Str,
  user: Str,
  now: Moment,
) {
  claim kind == gone.kind
    or on_offer(open.filter(opening => opening != gone), kind, part, user, now)
      == on_offer(open, kind, part, user, now)

  if not open.is_empty() { still_on_offer(open[1..], gone, kind, part, user, now) }
}

proof fn one_more_gone(open: [Opening], gone: [Opening], next: Opening) {
  claim open.filter(opening => not gone.has(opening)).filter(opening => opening != next)
    == open.filter(opening => not (gone + [next]).has(opening))
}
