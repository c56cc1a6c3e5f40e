// A giant as its designer describes it. The same types are read from the request and stored.
import json { Json }
import ./growth { Scale }

pub type Name = Text
  where not it.is_blank() and it.char_count() <= 60, "must have 1 to 60 characters"

// What one visitor can leave on a part for a later visitor to exploit.
pub type OpeningKind = rope | frost | crack

pub type Health = Int where 1 <= it <= 1_000_000
pub type GuardPercent = Int where 0 <= it <= 90
pub type PartNames = List<Name> where it.size <= 16, "can have at most 16 names"
pub type WeakPoints = List<OpeningKind> where it.size <= 3, "can have at most 3 kinds"

pub data Part is Json {
  name: Name,
  health: Health,
  joins: PartNames = [],       // A joint works both ways, so only one of its parts has to list it.
  low: Bool = false,           // whether it can be reached from the ground
  vital: Bool = false,         // The giant falls once all of its vital parts are broken.
  guard: GuardPercent = 0,     // how much of a blow it absorbs
  guarded_by: PartNames = [],  // If any are listed, the guard drops once they're all broken.
  weak_to: WeakPoints = [],
}

pub const max_pieces = 1_000

pub type Worth = Int where 1 <= it <= 1_000_000
pub type PieceCount = Int where 1 <= it <= max_pieces

// `count` pieces of loot that are alike, each of which is worth `worth`. If `trophy` is set, the
// first of them is a keepsake for whoever fells the giant.
pub data Treasure is Json { name: Name, worth: Worth, count: PieceCount = 1, trophy: Bool = false }

pub type Parts = List<Part> where 1 <= it.size <= 64, "must have 1 to 64 parts"
pub type Hoard = List<Treasure> where 1 <= it.size <= 100, "must have 1 to 100 entries"

pub const max_places = 100  // a whole guild
pub const max_grown_pieces = 5_000

pub type Places = Int where 1 <= it <= max_places

// `made_for` is how many raiders its health and loot are meant for. Without that, it never grows,
// and its raids have no party.
pub data Giant is Json { name: Name, parts: Parts, loot: Hoard, made_for: Places? = none }

// The most actions in one visit, and so the furthest that anyone can climb without a rope.
pub const max_actions = 6

pub fn Part.is_joined_to(self, other: Part) -> Bool {
  @joins.has(other.name) or other.joins.has(@name)
}

// Why a giant can't be published. A case's number is the position of the part or loot at fault.
pub type Flaw =
  | control_in_name
  | control_in_part(Int)
  | control_in_loot(Int)
  | repeated_name(Int)
  | unknown_part(Int)
  | detached(Int)
  | out_of_reach(Int)
  | no_vital_part
  | too_much_loot
  | too_much_grown_loot
  | several_trophies

// Returns none if its names have no control characters, and a guild could fight it and fell it.
pub fn Giant.flaw(self) -> Flaw? {
  if @name.has_controls() { return :control_in_name }
  if @parts.find_where(part => part.name.has_controls()) is some(at) { return :control_in_part(at) }
  if @loot.find_where(each => each.name.has_controls()) is some(at) { return :control_in_loot(at) }

  for at, part in @parts {
    if @parts[..at].any(earlier => earlier.name == part.name) { return :repeated_name(at) }
    for name in part.joins + part.guarded_by {
      if name == part.name or not @parts.any(other => other.name == name) {
        return :unknown_part(at)
      }
    }
  }

  attached = spread(@parts, List.filled_by(@parts.size, at => at == 0), @parts.size)
  if attached.find(false) is some(at) { return :detached(at) }

  // The first action reaches a low part, and each of the others crosses one joint.
  reached = spread(@parts, @parts.map(part => part.low), max_actions - 1)
  if reached.find(false) is some(at) { return :out_of_reach(at) }

  if not @parts.any(part => part.vital) { return :no_vital_part }
  if @loot.sum(treasure => treasure.count) > max_pieces { return :too_much_loot }
  if @made_for is some(made_for)
      and Scale(made_for, max_places).loot(@loot).sum(lot => lot.count) > max_grown_pieces {
    return :too_much_grown_loot
  }

  if @loot.count(treasure => treasure.trophy) > 1 { return :several_trophies }
  none
}

// Marks each part that's at most `steps` joints from one that `start` marks.
fn spread(parts: [Part], start: [Bool], steps: Int) -> List<Bool> {
  require start.size == parts.size

  neighbors = parts.map(part => parts.map(other => part.is_joined_to(other)))
  var marked = copy start
  for _ in 0..steps {
    before = copy marked
    for at, row in neighbors {
      for other, is_joined in row {
        if is_joined and before[other] { marked[at] = true }
      }
    }
  }

  marked
}
