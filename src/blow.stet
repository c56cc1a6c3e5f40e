// How hard a blow lands, and who gets the credit for it.
import ./giant { GuardPercent, OpeningKind, WeakPoints }
import ./openings { Opening }
import ./tactics { Tactic, tactic_of }

// What a blow is up against.
pub data Target {
  part: Text,
  health_left: Size,
  guard: GuardPercent,
  weak_to: WeakPoints = [],
  braced_against: Tactic? = none,
}

// An opening that a blow used, and the credit that goes to its maker.
pub data Help { opening: Opening, credit: Size }

pub data Blow { part: Text, damage: Size, own_credit: Size, helps: List<Help> }

const strength = 100  // the striker's own force

table power(kind: OpeningKind) -> Size {
  :rope  => 180
  :frost => 150
  :crack => 300
}

// Damage beyond what breaks the part isn't done, so it earns no credit.
pub fn land(target: Target, used: [Opening]) -> Blow {
  claim result.own_credit + result.helps.sum(help => help.credit) == result.damage
  claim result.damage <= target.health_left
  claim result.helps.map(help => help.opening) == used
  claim result.is_right_for(target)

  // A helper always gets something, unless the part had too little health left to take it all.
  claim if result.damage < target.health_left {
    every help in result.helps { help.credit > 0 }
  }

  // No guard or brace makes a part impossible to break.
  claim if target.health_left > 0 { result.damage > 0 }

  // Using someone's opening never leaves the striker with next to nothing.
  claim result.own_credit * 3 >= result.damage

  own_force =
    target.past_guard(if used.is_empty() { target.past_brace(:bare, strength) } else { strength })
  forces = used.map(opening => target.force_of(opening.kind, used))
  whole = own_force + forces.sum()
  damage = min(whole, target.health_left)
  spec kinds = used.map(opening => opening.kind)
  prove forces.sum() == kinds.sum(kind => target.added_by(kind, kinds))
  prove whole == target.whole_force(kinds)

  // A helper gets two thirds of the damage that their opening did, rounded down.
  var helps = List<Help>(), own_credit = damage
  for at, opening in used {
    invariant (damage - own_credit) * 3 * whole <= 2 * damage * forces[..at].sum()
    invariant every help in helps {
      help.credit == two_thirds(damage, target.added_by(help.opening.kind, kinds), whole)
    }

    credit = 2 * damage * forces[at] / (3 * whole)
    helps.push(Help { opening, credit })
    own_credit -= credit
  }

  prove helps.map(help => help.opening.kind) == kinds
  Blow { part: target.part, damage, own_credit, helps }
}

// What one opening adds to a blow that uses all of `used`. Frost makes a guard brittle, so it goes
// straight through, and wins back what the guard took from the rest of the blow.
fn Target.force_of(self, kind: OpeningKind, used: [Opening]) -> Size {
  claim result == @added_by(kind, used.map(opening => opening.kind)) and result >= 2

  if kind != :frost { return @past_guard(@power_of(kind)) }
  rest = used.filter(opening => opening.kind != :frost).map(opening => @power_of(opening.kind))
  won_back = @absorbed(strength) + rest.sum(force => @absorbed(force))
  @power_of(:frost) + @past_brace(:frost, won_back)
}

fn Target.power_of(self, kind: OpeningKind) -> Size {
  claim result == @before_guard(kind)

  @past_brace(tactic_of(kind), if @weak_to.has(kind) { power(kind) * 2 } else { power(kind) })
}

fn Target.past_brace(self, tactic: Tactic, force: Size) -> Size {
  if @braced_against == tactic { force / 4 } else { force }
}

fn Target.past_guard(self, force: Size) -> Size { force - @absorbed(force) }

fn Target.absorbed(self, force: Size) -> Size { force * @guard / 100 }

pub spec fn Blow.adds_up(self) -> Bool { @own_credit + @helps.sum(help => help.credit) == @damage }

pub spec fn Blow.credit_for(self, member: Str, striker: Str) -> Int {
  (if member == striker { @own_credit } else { 0 })
    + @helps.sum(help => if help.opening.maker == member { help.credit } else { 0 })
}

pub spec fn Blow.uses_of(self, number: Int) -> Int {
  @helps.count(help => help.opening.number == number)
}

// ## The rules of a blow, as README.md gives them
// Only claims use these. They repeat the numbers, so that a slip in the code can't change them too.

// The blow has the force of the openings that it lists and of no others, and each of their makers
// gets two thirds of the damage that theirs did.
pub spec fn Blow.is_right_for(self, target: Target) -> Bool {
  kinds = @kinds()
  @part == target.part
    and @damage == min(target.whole_force(kinds), target.health_left)
    and every help in @helps {
      help.credit
        == two_thirds(@damage, target.added_by(help.opening.kind, kinds), target.whole_force(kinds))
    }
}

pub spec fn Blow.kinds(self) -> [OpeningKind] { @helps.map(help => help.opening.kind) }

// Two thirds of the fraction `force / whole` of the damage, rounded down.
spec fn two_thirds(damage: Int, force: Int, whole: Int) -> Int {
  if whole > 0 { 2 * damage * force / (3 * whole) } else { 0 }
}

pub spec fn Target.whole_force(self, kinds: [OpeningKind]) -> Int {
  own = if kinds.is_empty() and @braced_against == :bare { 25 } else { 100 }
  own - own * @guard / 100 + kinds.sum(kind => @added_by(kind, kinds))
}

spec fn Target.added_by(self, kind: OpeningKind, kinds: [OpeningKind]) -> Int {
  if kind != :frost {
    return @before_guard(kind) - @before_guard(kind) * @guard / 100
  }

  won_back = @guard
    + kinds.sum(other => if other == :frost { 0 } else { @before_guard(other) * @guard / 100 })
  @before_guard(:frost) + if @braced_against == :frost { won_back / 4 } else { won_back }
}

spec fn Target.before_guard(self, kind: OpeningKind) -> Int {
  (listed, is_braced) = match kind {
    :rope => (180, @braced_against == :rope)
    :frost => (150, @braced_against == :frost)
    :crack => (300, @braced_against == :crack)
  }

  doubled = if @weak_to.has(kind) { 2 * listed } else { listed }
  if is_braced { doubled / 4 } else { doubled }
}
