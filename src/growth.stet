// How a giant grows to fit a raid's places.
import json { Json }
import ./giant { Health, Places, Treasure, Worth }

// Health and loot are multiplied by `places / made_for`. The default leaves them as designed.
pub data Scale { places: Places = 1, made_for: Places = 1 } where made_for <= places

// A party that's smaller than the giant was made for has places to spare.
pub fn Scale.new(made_for: Places, party_size: Size) -> Scale {
  Scale { places: max(party_size, made_for), made_for }
}

// Rounded up.
pub fn Scale.health(self, designed: Health) -> Size {
  claim (result - 1) * @made_for < designed * @places <= result * @made_for
  claim result >= designed

  (designed * @places).ceil_div(@made_for)
}

// An entry of a raid's loot, which can have more pieces than a design's.
pub data Lot is Json { name: Text, worth: Worth, count: Size, trophy: Bool = false }

// Each entry's count is rounded down.
pub fn Scale.loot(self, hoard: [Treasure]) -> List<Lot> {
  claim result.size == hoard.size
  claim every at, treasure in hoard {
    lot = result[at]
    lot.name == treasure.name
      and lot.worth == treasure.worth
      and lot.trophy == treasure.trophy
      and lot.count * @made_for <= treasure.count * @places < (lot.count + 1) * @made_for
      and lot.count >= treasure.count
  }

  hoard.map(treasure => {
    Treasure { name, worth, count, trophy } = treasure
    Lot { name, worth, count: count * @places / @made_for, trophy }
  })
}
