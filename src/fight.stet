// One guild's fight with one giant. This is the game itself, and it uses no clock or store.
import server/store
import ./action { Action, Actions, Event, Kinds, Reason, Refusal, Strike }
import ./blow { Blow, Target }
import ./giant { GuardPercent, Part }
import ./growth { Scale }
import ./openings { Board }
import ./rulebook { Scene, Setting }
import ./tactics { Tactic }
import ./week { Week }

const max_raiders = 500  // A roster is smaller, but its members can come and go.

pub type Growth = Size where it <= 99_000_000  // from 1,000,000 for one raider to 100 times that

// A part of the giant, and what's been done to it. `growth` is its health beyond the design's.
pub data Limb { part: Part, damage: Size = 0, growth: Growth = 0 }
  where damage <= part.health + growth

pub fn Limb.health(self) -> Size { @part.health + @growth }

pub fn Limb.health_left(self) -> Size { @health() - @damage }

pub fn Limb.is_broken(self) -> Bool { @health_left() == 0 }

pub type Status = underway | fallen | escaped

pub type Fight {
  pub readonly limbs: List<Limb>,
  pub readonly week: Week,
  pub readonly board: Board,
  // by member, in the order that they first earned any
  pub readonly credits: Map<Text, Size> = Map(),
  last_visits: Map<Text, Int> = Map(),  // the day of each member's latest visit
}
  // All of the credit adds up to all of the damage.
  claim @credits.values().sum() == @limbs.sum(limb => limb.damage)
  // Only those who have visited have credit, or an opening that could earn some.
  claim every member, _ in @credits { @last_visits.has(member) }
  claim every opening in @board.open { @last_visits.has(opening.maker) }
  // Nobody's visit is forgotten.
  claim every method {
    every member, day in old @last_visits {
      @last_visits.get(member) is some(latest) and latest >= day
    }
  }

pub Fight is store.Row

pub fn Fight.new(parts: [Part], take week: Week, scale: Scale = Scale {}) -> Fight {
  claim result.limbs.map(limb => limb.part) == parts and result.week == old week
  claim every limb in result.limbs {
    limb.damage == 0 and limb.health() == scale.health(limb.part.health)
  }

  claim result.board.open.is_empty() and result.credits.is_empty() and result.last_visits.is_empty()

  limbs = parts.map(part => Limb { part, growth: scale.health(part.health) - part.health })
  Fight { limbs, week, board: Board() }
}

pub fn Fight.has_fallen(self) -> Bool {
  claim result == every limb in @limbs {
    not limb.part.vital or limb.damage == rulebook.full_health(limb)
  }

  @limbs.all(limb => limb.is_broken() or not limb.part.vital)
}

pub fn Fight.status(self) -> Status {
  if @has_fallen() { :fallen } else if @week.is_over() { :escaped } else { :underway }
}

// Lets time pass. A fallen giant's calendar stays at the day that it fell.
pub fn Fight.advance(edit self, now: Moment) {
  if @has_fallen() { return }
  @week.advance(now)
  @board.expire(@week.now)
}

pub fn Fight.as_of(self, now: Moment) -> Fight {
  claim identical(result, Fight { ..self, week: result.week, board: result.board })
  claim if @has_fallen() { identical(result, self) }

  // Each night that's due has passed, and just the openings that have expired are gone.
  claim if not @has_fallen() {
    result.week.now == max(@week.now, now)
      and (result.week.nights.size >= 7 or result.week.now < result.week.next_night)
      and result.week.has_waited_since(@week)
      and result.board.open == @board.open.filter(opening => result.week.now < opening.expires_at)
      and result.board.made == @board.made
  }

  var later = copy self
  later.advance(now)
  later
}

pub fn Fight.full_healths(self) -> List<Size> { @limbs.map(limb => limb.health()) }

pub fn Fight.credit_of(self, member: Str) -> Size { @credits.get(member) else 0 }

// Everyone who has visited.
pub fn Fight.raiders(self) -> List<Text> { @last_visits.keys() }

pub fn Fight.has_raider(self, member: Str) -> Bool { @last_visits.has(member) }

// Unlike `as_of`, this copies nothing.
pub fn Fight.is_underway_at(self, now: Moment) -> Bool {
  @status() == :underway and now < @week.last_night()
}

// A part's guard drops once the parts that guard it are all broken.
pub fn Fight.guard_on(self, part: Part) -> GuardPercent {
  is_guarded = part.guarded_by.is_empty()
    or @limbs.any(limb => part.guarded_by.has(limb.part.name) and not limb.is_broken())

  if is_guarded { part.guard } else { 0 }
}

// Returns none if the member can visit now.
pub fn Fight.bar_to_visit(self, member: Str) -> Reason? {
  claim (result is none) == @is_open_to(member)

  if @status() != :underway { return :raid_over }
  match @last_visits.get(member) {
    some(day) => if day >= @week.day() { :already_visited } else { none }
    none => if @last_visits.size >= max_raiders { :raid_full } else { none }
  }
}

// False if time has run backward since `earlier`, or a visit has been forgotten, as it has in any
// older copy of a fight.
pub fn Fight.is_no_older_than(self, earlier: Fight) -> Bool {
  @week.now >= earlier.week.now and earlier.last_visits.all((member, day) => {
    @last_visits.get(member) is some(latest) and latest >= day
  })
}

// The giant is standing, its seventh night hasn't come, and the member either last came on an
// earlier day, or is new to a raid that has room.
pub spec fn Fight.is_open_to(self, member: Str) -> Bool {
  not @scene(member, none).has_fallen()
    and @week.nights.size < 7
    and if @last_visits.get(member) is some(day) {
      day <= @week.nights.size
    } else {
      @last_visits.size < 500
    }
}

spec fn Fight.damage_taken(self) -> Int { @limbs.sum(limb => limb.damage) }

// Since `earlier`, the giant has taken the damage of these events, and everyone has been given the
// credit that they list, which adds up to that damage.
spec fn Fight.accounts_for(self, earlier: Fight, visitor: Str, events: [Event]) -> Bool {
  @damage_taken() == earlier.damage_taken() + events.sum(event => event.damage())
    and every event in events {
      if event is :struck(blow) { blow.adds_up() }
    }
    and every member: Text {
      @credit_of(member)
        == earlier.credit_of(member) + events.sum(event => event.credit_for(member, visitor))
    }
}

// Each opening that these events used was on the board `before`, hadn't expired and was someone
// else's. None was used twice, or can ever be used again.
spec fn is_fair_use(
  before: Board,
  after: Board,
  visitor: Str,
  events: [Event],
  now: Moment,
) -> Bool {
  every event in events {
    if event is :struck(blow) {
      every help in blow.helps {
        before.open.has(help.opening)
          and now < help.opening.expires_at
          and help.opening.maker != visitor
      }
    }
  }
    and every opening in after.open { before.open.has(opening) or opening.maker == visitor }
    and every number: Int {
      events.sum(event => event.uses_of(number)) + after.uses_left(number)
        <= before.uses_left(number)
    }
}

// It's still the same moment of the same day as in `earlier`, and the day's tally has gone up by
// just these events' blows.
spec fn is_tallied(earlier: Week, later: Week, events: [Event]) -> Bool {
  later.now == earlier.now
    and later.next_night == earlier.next_night
    and later.nights == earlier.nights
    and every tactic: Tactic {
      later.today.count(tactic)
        == earlier.today.count(tactic) + events.sum(event => event.count_for(tactic))
    }
}

pub spec fn Fight.scene(self, visitor: Str, place: Int?) -> Scene {
  Scene {
    fixed: Setting { visitor, now: @week.now, braced_against: @week.nights.last()?.braced_against },
    limbs: @limbs,
    open: @board.open,
    made: @board.made,
    place,
  }
}

pub spec fn Fight.allows(self, member: Str, actions: [Action]) -> Bool {
  @is_open_to(member) and @scene(member, none).allows_all(actions)
}

// This is what the member's visit makes of `arrival`, which is the fight as they found it. It says
// what becomes of each of a Fight's fields.
pub spec fn Fight.is_after_visit(
  self,
  arrival: Fight,
  member: Str,
  actions: [Action],
  events: [Event],
) -> Bool {
  scene = arrival.scene(member, none)
  arrival.is_open_to(member)
    and scene.plays_out(actions, events)
    and @scene(member, none) == Scene { ..scene.after_all(actions), place: none }
    and @accounts_for(arrival, member, events)
    and @board.follows(arrival.board)
    and is_tallied(arrival.week, @week, events)
    and @last_visits.get(member) == @week.nights.size + 1
    and every other: Text {
      other == member or @last_visits.get(other) == arrival.last_visits.get(other)
    }
}

// Takes all of the actions, or none. If the giant falls partway through, the rest are left out.
pub fn Fight.visit(edit self, member: Str, actions: Actions, now: Moment) -> List<Event> {
  spec arrival = (old self).as_of(now)

  // A visit is accepted just when the rulebook allows it, and then goes as the rulebook says.
  claim succeeds == arrival.allows(member, actions)
  claim if succeeds { @is_after_visit(arrival, member, actions, result) }

  claim if fails { identical(self, old self) }
  claim @full_healths() == (old self).full_healths()
  claim if succeeds { @accounts_for(old self, member, result) }
  claim if succeeds { is_fair_use(old @board, @board, member, result, now) }

  // Each kind of opening that a blow asked for was paid for by one that it lists.
  claim if succeeds {
    result.size <= actions.size and every step, event in result { event.answers(actions[step]) }
  }

  // A member's visits are on different days.
  claim if succeeds {
    @last_visits.get(member) == @week.day()
      and ((old @last_visits).get(member) else 0) < @week.day()
  }

  var next = @as_of(now)
  spec scene = next.scene(member, none)
  if next.bar_to_visit(member) is some(reason) { fail Refusal { reason } }
  next.last_visits[member] = next.week.day()
  spec last_visits = next.last_visits

  var events = List<Event>(), place: Size? = none  // The visitor starts on the ground.
  for step, action in actions {
    invariant place is not some(here) or here < next.limbs.size
    invariant events.size == step
    invariant next.scene(member, place) == scene.after_all(actions[..step])
    invariant every at, event in events {
      scene.after_all(actions[..at]).is_next(actions[at], event)
    }

    invariant next.board.follows(arrival.board)
    invariant identical(next.last_visits, last_visits)
    invariant is_tallied(arrival.week, next.week, events)
    invariant every at, event in events { event.answers(actions[at]) }
    invariant next.accounts_for(self, member, events)
    invariant is_fair_use(@board, next.board, member, events, now)

    if next.has_fallen() {
      prove every later in step..=actions.size {
        scene.after_all(actions[..later]) == scene.after_all(actions[..step])
      } by {
        rulebook.stays_fallen(scene, actions, step, later)
      }

      break
    }

    events.push(next.act(member, edit place, action) catch reason {
      fail Refusal { reason, action: step }
    })
  }

  self = next
  events
}

fn Fight.act(edit self, member: Str, edit place: Size?, action: Action) -> Event {
  proved require place is not some(here) or here < @limbs.size
  proved require @has_raider(member)

  spec before = (old self).scene(member, old place)
  claim if before.objection(action) is some(reason) { fails reason } else { succeeds }
  claim if succeeds { before.leads_to(action, result) }
  claim if succeeds { @scene(member, place) == before.after(action) }
  claim if succeeds { place is some(here) and here < @limbs.size }
  claim identical(@last_visits, old @last_visits) and @board.follows(old @board)
  claim if succeeds {
    result.answers(action) and is_tallied(old @week, @week, [result])
  }

  claim if succeeds { @accounts_for(old self, member, [result]) }
  claim if succeeds { is_fair_use(old @board, @board, member, [result], @week.now) }

  at = @limbs.find_where(limb => limb.part.name == action.part()) else fail Reason.no_such_part
  if not action.is_swing() and not @is_in_reach(place, at) { fail Reason.out_of_reach }
  if @limbs[at].is_broken() and action is not :climb(_) { fail Reason.part_broken }

  place = at
  match action {
    :climb(climb) => :climbed(climb.part)
    :leave(leave) => {
      :left(@board.leave(leave.opening, leave.part, member, @week.now) else fail Reason.no_room)
    }
    :strike(strike) => :struck(@strike(member, at, strike))
  }
}

fn Fight.is_in_reach(self, place: Size?, at: Size) -> Bool {
  part = @limbs[at].part
  if place is some(here) { here == at or @limbs[here].part.is_joined_to(part) } else { part.low }
}

fn Fight.strike(edit self, striker: Str, at: Size, strike: Strike) -> Blow {
  proved require @limbs.find_where(limb => limb.part.name == strike.part) == at
  proved require @has_raider(striker)

  spec before = (old self).scene(striker, none)
  claim if before.offers_all(strike) { succeeds } else { fails :no_opening }
  claim if succeeds { before.leads_to(:strike(strike), :struck(result)) }
  claim if succeeds { @scene(striker, at) == before.after(:strike(strike)) }
  claim if succeeds { is_tallied(old @week, @week, [:struck(result)]) }
  claim if succeeds { Event.struck(result).answers(:strike(strike)) }
  claim if succeeds { @accounts_for(old self, striker, [:struck(result)]) }
  claim if succeeds {
    is_fair_use(old @board, @board, striker, [:struck(result)], @week.now)
  }

  target = @target(at)
  used = @board.use_each(strike.using, target.part, striker, @week.now) else fail Reason.no_opening
  prove every opening in before.open { used.has(opening) == before.is_used_by(strike, opening) }
  prove @board.open == before.unused_by(strike)

  landed = blow.land(target, used)
  prove is_fair_use(old @board, @board, striker, [:struck(landed)], @week.now)
  @limbs[at].damage += landed.damage
  share_credit(edit @credits, striker, landed)
  @week.note_blow(strike.using)
  if @limbs[at].is_broken() { @board.clear_part(target.part) }
  landed
}

fn share_credit(edit credits: Map<Text, Size>, striker: Str, landed: Blow) {
  claim every member, _ in credits {
    (old credits).has(member)
      or member == striker
      or landed.helps.any(help => help.opening.maker == member)
  }

  claim credits.values().sum()
    == (old credits).values().sum() + landed.own_credit + landed.helps.sum(help => help.credit)
  claim every member: Text {
    (credits.get(member) else 0)
      == ((old credits).get(member) else 0) + landed.credit_for(member, striker)
  }

  credits.get_or_insert(striker, 0) += landed.own_credit
  spec before = credits
  for done, help in landed.helps {
    invariant every member: Text {
      (credits.get(member) else 0)
        == (before.get(member) else 0)
          + landed.helps[..done].sum(each => if each.opening.maker == member {
            each.credit
          } else {
            0
          })
    }

    credits.get_or_insert(help.opening.maker, 0) += help.credit
  }
}

fn Fight.target(self, at: Size) -> Target {
  claim at < @limbs.size
    and every visitor: Text { result == @scene(visitor, none).target(@limbs[at]) }

  limb = @limbs[at]
  Target {
    part: limb.part.name,
    health_left: limb.health_left(),
    guard: @guard_on(limb.part),
    weak_to: limb.part.weak_to,
    braced_against: @week.braced_against(),
  }
}
