// How hard a blow lands, and who gets the credit for it.
import ./giant { GuardPercent, OpeningKind, WeakPoints }
import ./openings { Opening }
import ./tactics { Tactic, tactic_of }

// What a blow is up against.
pub data Target {
  part: Text,
  health_left: Size,
  guard: GuardPercent,
  weak_to: WeakPoints = [],
  braced_against: Tactic? = none,
}

// An opening that a blow used, and the credit that goes to its maker.
pub data Help { opening: Opening, credit: Size }

pub data Blow { part: Text, damage: Size, own_credit: Size, helps: List<Help> }

const strength = 100  // the striker's own force

table power(kind: OpeningKind) -> Size {
  :rope  => 180
  :frost => 150
  :crack => 300
}

// Damage beyond what breaks the part isn't done, so it earns no credit.
pub fn land(target: Target, used: [Opening]) -> Blow {
  claim result.own_credit + result.helps.sum(help => help.credit) == result.damage
  claim result.damage <= target.health_left
  claim result.helps.map(help => help.opening) == used

  // No guard or brace makes a part impossible to break.
  claim if target.health_left > 0 { result.damage > 0 }

  // Using someone's opening never leaves the striker with next to nothing.
  claim result.own_credit * 3 >= result.damage

  own_force =
    target.past_guard(if used.is_empty() { target.past_brace(:bare, strength) } else { strength })
  forces = used.map(opening => target.force_of(opening.kind, used))
  whole = own_force + forces.sum()
  damage = min(whole, target.health_left)

  // A helper gets two thirds of the damage that their opening did, rounded down.
  var helps = List<Help>(), own_credit = damage
  for at, opening in used {
    invariant (damage - own_credit) * 3 * whole <= 2 * damage * forces[..at].sum()

    credit = 2 * damage * forces[at] / (3 * whole)
    helps.push(Help { opening, credit })
    own_credit -= credit
  }

  Blow { part: target.part, damage, own_credit, helps }
}

// What one opening adds to a blow that uses all of `used`. Frost makes a guard brittle, so it goes
// straight through, and wins back what the guard took from the rest of the blow.
fn Target.force_of(self, kind: OpeningKind, used: [Opening]) -> Size {
  if kind != :frost { return @past_guard(@power_of(kind)) }
  rest = used.filter(opening => opening.kind != :frost).map(opening => @power_of(opening.kind))
  won_back = @absorbed(strength) + rest.sum(force => @absorbed(force))
  @power_of(:frost) + @past_brace(:frost, won_back)
}

fn Target.power_of(self, kind: OpeningKind) -> Size {
  @past_brace(tactic_of(kind), if @weak_to.has(kind) { power(kind) * 2 } else { power(kind) })
}

fn Target.past_brace(self, tactic: Tactic, force: Size) -> Size {
  if @braced_against == tactic { force / 4 } else { force }
}

fn Target.past_guard(self, force: Size) -> Size { force - @absorbed(force) }

fn Target.absorbed(self, force: Size) -> Size { force * @guard / 100 }

pub spec fn Blow.adds_up(self) -> Bool { @own_credit + @helps.sum(help => help.credit) == @damage }

pub spec fn Blow.credit_for(self, member: Str, striker: Str) -> Int {
  (if member == striker { @own_credit } else { 0 })
    + @helps.sum(help => if help.opening.maker == member { help.credit } else { 0 })
}

pub spec fn Blow.uses_of(self, number: Int) -> Int {
  @helps.count(help => help.opening.number == number)
}
