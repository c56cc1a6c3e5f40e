// One guild's fight with one giant. This is the game itself, and it uses no clock or store.
import server/store
import ./giant { Part }
import ./week { Week }

// A part of the giant, and what's been done to it.
pub data Limb { part: Part, damage: Size = 0 } where damage <= part.health

pub fn Limb.health_left(self) -> Size { @part.health - @damage }

pub fn Limb.is_broken(self) -> Bool { @health_left() == 0 }

pub type Status = underway | fallen | escaped

pub type Fight { pub readonly limbs: List<Limb>, pub readonly week: Week }

pub Fight is store.Row

pub fn Fight.new(parts: [Part], take week: Week) -> Fight {
  Fight { limbs: parts.map(part => Limb { part }), week }
}

pub fn Fight.has_fallen(self) -> Bool {
  @limbs.all(limb => limb.is_broken() or not limb.part.vital)
}

pub fn Fight.status(self) -> Status {
  if @has_fallen() { :fallen } else if @week.is_over() { :escaped } else { :underway }
}

// Lets time pass. A fallen giant's calendar stays at the day that it fell.
pub fn Fight.advance(edit self, now: Moment) {
  if not @has_fallen() { @week.advance(now) }
}
