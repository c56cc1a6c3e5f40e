// One guild's fight with one giant. This is the game itself, and it uses no clock or store.
import server/store
import ./action { Action, Actions, Event, Kinds, Reason, Refusal }
import ./blow { Blow, Target }
import ./giant { GuardPercent, Part }
import ./openings { Board, Opening }
import ./week { Week }

const max_raiders = 500  // A roster is smaller, but its members can come and go.

// A part of the giant, and what's been done to it.
pub data Limb { part: Part, damage: Size = 0 } where damage <= part.health

pub fn Limb.health_left(self) -> Size { @part.health - @damage }

pub fn Limb.is_broken(self) -> Bool { @health_left() == 0 }

pub type Status = underway | fallen | escaped

pub type Fight {
  pub readonly limbs: List<Limb>,
  pub readonly week: Week,
  pub readonly board: Board,
  // by member, in the order that they first earned any
  pub readonly credits: Map<Text, Size> = Map(),
  last_visits: Map<Text, Int> = Map(),  // the day of each member's latest visit
}
  // All of the credit adds up to all of the damage.
  claim @credits.values().sum() == @limbs.sum(limb => limb.damage)

pub Fight is store.Row

pub fn Fight.new(parts: [Part], take week: Week) -> Fight {
  Fight { limbs: parts.map(part => Limb { part }), week, board: Board() }
}

pub fn Fight.has_fallen(self) -> Bool {
  @limbs.all(limb => limb.is_broken() or not limb.part.vital)
}

pub fn Fight.status(self) -> Status {
  if @has_fallen() { :fallen } else if @week.is_over() { :escaped } else { :underway }
}

// Lets time pass. A fallen giant's calendar stays at the day that it fell.
pub fn Fight.advance(edit self, now: Moment) {
  if @has_fallen() { return }
  @week.advance(now)
  @board.expire(@week.now)
}

pub fn Fight.credit_of(self, member: Str) -> Size { @credits.get(member) else 0 }

// A part's guard drops once the parts that guard it are all broken.
pub fn Fight.guard_on(self, part: Part) -> GuardPercent {
  is_guarded = part.guarded_by.is_empty()
    or @limbs.any(limb => part.guarded_by.has(limb.part.name) and not limb.is_broken())

  if is_guarded { part.guard } else { 0 }
}

// Returns none if the member can visit now.
pub fn Fight.bar_to_visit(self, member: Str) -> Reason? {
  if @status() != :underway { return :raid_over }
  match @last_visits.get(member) {
    some(day) => if day >= @week.day() { :already_visited } else { none }
    none => if @last_visits.size >= max_raiders { :raid_full } else { none }
  }
}

// Takes all of the actions, or none. If the giant falls partway through, the rest are left out.
pub fn Fight.visit(edit self, member: Str, actions: Actions, now: Moment) -> List<Event> {
  claim if fails { identical(self, old self) }

  var next = copy self
  next.advance(now)
  if next.bar_to_visit(member) is some(reason) { fail Refusal { reason } }

  var events = List<Event>(), place: Size? = none  // The visitor starts on the ground.
  for number, action in actions {
    if next.has_fallen() { break }
    events.push(next.act(member, edit place, action) catch reason {
      fail Refusal { reason, action: number }
    })
  }

  next.last_visits[member] = next.week.day()
  self = next
  events
}

fn Fight.act(edit self, member: Str, edit place: Size?, action: Action) -> Event {
  at = @limbs.find_where(limb => limb.part.name == action.part()) else fail Reason.no_such_part
  if not action.is_swing() and not @is_in_reach(place, at) { fail Reason.out_of_reach }
  if @limbs[at].is_broken() and action is not :climb(_) { fail Reason.part_broken }

  place = at
  match action {
    :climb(climb) => :climbed(climb.part)
    :leave(leave) => {
      :left(@board.leave(leave.opening, leave.part, member, @week.now) else fail Reason.no_room)
    }
    :strike(strike) => :struck(@strike(member, at, strike.using))
  }
}

fn Fight.is_in_reach(self, place: Size?, at: Size) -> Bool {
  part = @limbs[at].part
  if place is some(here) { here == at or @limbs[here].part.is_joined_to(part) } else { part.low }
}

fn Fight.strike(edit self, striker: Str, at: Size, using: Kinds) -> Blow {
  target = @target(at)
  var used = List<Opening>()
  for kind in using {
    used.push(@board.use(kind, target.part, striker, @week.now) else fail Reason.no_opening)
  }

  landed = blow.land(target, used)
  @limbs[at].damage += landed.damage
  @credits.get_or_insert(striker, 0) += landed.own_credit
  for help in landed.helps { @credits.get_or_insert(help.opening.maker, 0) += help.credit }
  @week.note_blow(using)
  if @limbs[at].is_broken() { @board.clear_part(target.part) }
  landed
}

fn Fight.target(self, at: Size) -> Target {
  limb = @limbs[at]
  Target {
    part: limb.part.name,
    health_left: limb.health_left(),
    guard: @guard_on(limb.part),
    weak_to: limb.part.weak_to,
    braced_against: @week.braced_against(),
  }
}
