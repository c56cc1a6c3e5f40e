// A giant as its designer describes it. The same types are read from the request and stored.
import json { Json }

pub type Name = Text
  where not it.is_blank() and it.char_count() <= 60, "must have 1 to 60 characters"

// What one visitor can leave on a part for a later visitor to exploit.
pub type OpeningKind = rope | frost | crack

pub type Health = Int where 1 <= it <= 1_000_000
pub type GuardPercent = Int where 0 <= it <= 90
pub type PartNames = List<Name> where it.size <= 16, "can have at most 16 names"
pub type WeakPoints = List<OpeningKind> where it.size <= 3, "can have at most 3 kinds"

pub data Part is Json {
  name: Name,
  health: Health,
  joins: PartNames = [],       // A joint works both ways, so only one of its parts has to list it.
  low: Bool = false,           // whether it can be reached from the ground
  vital: Bool = false,         // The giant falls once all of its vital parts are broken.
  guard: GuardPercent = 0,     // how much of a blow it absorbs
  guarded_by: PartNames = [],  // If any are listed, the guard drops once they're all broken.
  weak_to: WeakPoints = [],
}

pub const max_pieces = 1_000

pub type Worth = Int where 1 <= it <= 1_000_000
pub type PieceCount = Int where 1 <= it <= max_pieces

// `count` pieces of loot that are alike, each of which is worth `worth`.
pub data Treasure is Json { name: Name, worth: Worth, count: PieceCount = 1 }

pub type Parts = List<Part> where 1 <= it.size <= 64, "must have 1 to 64 parts"
pub type Hoard = List<Treasure> where 1 <= it.size <= 100, "must have 1 to 100 entries"

pub data Giant is Json { name: Name, parts: Parts, loot: Hoard }
