// How hard a blow lands.
import ./giant { GuardPercent }

// What a blow is up against.
pub data Target { health_left: Size, guard: GuardPercent }

pub data Blow { part: Text, damage: Size }

const strength = 100

// Damage beyond what breaks the part isn't done, so it earns no credit.
pub fn damage_to(target: Target) -> Size {
  claim result <= target.health_left

  min(strength * (100 - target.guard) / 100, target.health_left)
}
