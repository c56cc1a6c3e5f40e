// The ropes, frost and cracks that are waiting on a giant.
import server/store
import ./giant { OpeningKind }

const max_openings = 1_000  // on one giant at one time

pub data Opening { number: Size, kind: OpeningKind, part: Text, maker: Text, expires_at: Moment }

pub table lifetime(kind: OpeningKind) -> Duration {
  :rope  => 72h
  :frost => 12h
  :crack => 36h
}

// `open` is oldest first. `made` counts every opening there has been, and so is the next one's
// number.
pub type Board { pub readonly open: List<Opening> = [], pub readonly made: Size = 0 }
  claim every opening in @open { opening.number < @made }
  claim every method { @follows(old self) }

pub Board is store.Row

pub fn Board.new() -> Board { Board {} }

// No opening has been altered since `earlier`, and none that was gone by then has come back.
pub spec fn Board.follows(self, earlier: Board) -> Bool {
  @made >= earlier.made
    and every opening in @open { earlier.open.has(opening) or opening.number >= earlier.made }
}

// 1 for an opening that's waiting or hasn't been made yet, and 0 for one that's gone.
pub spec fn Board.uses_left(self, number: Int) -> Int {
  if number >= @made or any opening in @open { opening.number == number } { 1 } else { 0 }
}

// Returns none if the board is full.
pub fn Board.leave(edit self, kind: OpeningKind, part: Str, maker: Str, now: Moment) -> Opening? {
  if @open.size >= max_openings { return none }
  opening = Opening { number: @made, kind, part, maker, expires_at: now + lifetime(kind) }
  @open.push(opening)
  @made += 1
  opening
}

// Uses up the oldest opening of this kind on this part. Nobody can use their own.
fn Board.use(edit self, kind: OpeningKind, part: Str, user: Str, now: Moment) -> Opening? {
  claim (result is not none) == (old @open).any(opening => opening.suits(kind, part, user, now))
  claim if result is some(used) {
    (old @open).has(used)
      and now < used.expires_at
      and used.maker != user
      and not @holds(used.number)
  }

  opening = copy try @open.first_where(each => each.suits(kind, part, user, now))
  @open.retain(other => other.number != opening.number)
  opening
}

// Returns none if any of them is missing, by when it may have used up the others.
pub fn Board.use_each(
  edit self,
  kinds: [OpeningKind],
  part: Str,
  user: Str,
  now: Moment,
) -> List<Opening>? {
  claim every opening in @open { (old @open).has(opening) }
  claim if result is some(used) {
    used.map(opening => opening.kind) == kinds and every opening in used { opening.part == part }
  }

  claim if result is some(used) {
    every opening in used {
      (old @open).has(opening) and now < opening.expires_at and opening.maker != user
    }
      and every number: Int {
        used.count(opening => opening.number == number) + @uses_left(number)
          <= (old self).uses_left(number)
      }
  }

  var used = List<Opening>()
  for kind in kinds { used.push(try @use(kind, part, user, now)) }

  used
}

fn Opening.suits(self, kind: OpeningKind, part: Str, user: Str, now: Moment) -> Bool {
  @kind == kind and @part == part and @maker != user and now < @expires_at
}

spec fn Board.holds(self, number: Int) -> Bool { @open.any(opening => opening.number == number) }

pub fn Board.expire(edit self, now: Moment) { @open.retain(opening => now < opening.expires_at) }

pub fn Board.clear_part(edit self, part: Str) { @open.retain(opening => opening.part != part) }
