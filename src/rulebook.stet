// The rules of a visit, as README.md gives them. Nothing here runs: `Fight.visit` is proved to
// follow it. It repeats the game's tests and numbers, so that a slip in those can't change it too.
import ./action { Action, Event, Leave, Reason, Strike }
import ./blow { Target }
import ./fight { Limb }
import ./openings { on_offer, Opening }
import ./tactics { Tactic }

// What doesn't change during a visit.
pub data Setting { visitor: Text, now: Moment, braced_against: Tactic? }

// A giant and its visitor, between two actions.
pub spec data Scene {
  fixed: Setting,
  limbs: List<Limb>,
  open: List<Opening>,
  made: Int,
  place: Int?,  // none on the ground
}

pub spec fn full_health(limb: Limb) -> Int { limb.part.health + limb.growth }

pub spec fn Scene.has_fallen(self) -> Bool {
  every limb in @limbs { not limb.part.vital or limb.damage == full_health(limb) }
}

// ## One action

// The position of the action's part.
pub spec fn Scene.find(self, action: Action) -> Int? {
  name = match action {
    :climb(climb) => climb.part
    :leave(leave) => leave.part
    :strike(strike) => strike.part
  }

  @limbs.find_where(limb => limb.part.name == name)
}

// Why the action isn't possible, or none if it is.
pub spec fn Scene.objection(self, action: Action) -> Reason? {
  at = @find(action) else return :no_such_part
  has_rope = action is :strike(swing) and swing.using.has(:rope)
  if not has_rope and not @reaches(at) { return :out_of_reach }
  if action is :climb(_) { return none }
  if @limbs[at].damage == full_health(@limbs[at]) { return :part_broken }
  if action is :leave(_) and @open.size >= 1_000 { return :no_room }
  if action is :strike(strike) and not @offers_all(strike) { return :no_opening }
  none
}

pub spec fn Scene.reaches(self, at: Int) -> Bool {
  there = @limbs.get(at) else return false
  place = @place else return there.part.low
  here = @limbs.get(place) else return false
  place == at or here.part.joins.has(there.part.name) or there.part.joins.has(here.part.name)
}

pub spec fn Scene.offers_all(self, strike: Strike) -> Bool {
  every kind in strike.using {
    on_offer(@open, kind, strike.part, @fixed.visitor, @fixed.now) is not none
  }
}

// The event is what comes of the action here.
pub spec fn Scene.leads_to(self, action: Action, event: Event) -> Bool {
  at = @find(action) else return false
  match action {
    :climb(climb) => event == :climbed(climb.part)
    :leave(leave) => event == :left(@opening_from(leave))
    :strike(strike) => {
      event is :struck(blow)
        and blow.kinds() == strike.using
        and blow.is_right_for(@target(@limbs[at]))
        and every help in blow.helps {
          on_offer(@open, help.opening.kind, strike.part, @fixed.visitor, @fixed.now)
            == help.opening
        }
    }
  }
}

pub spec fn Scene.after(self, action: Action) -> Scene {
  at = @find(action) else return self
  match action {
    :climb(_) => Scene { ..self, place: at }
    :leave(leave) => {
      Scene { ..self, place: at, open: @open + [@opening_from(leave)], made: @made + 1 }
    }
    :strike(strike) => {
      limb = @struck(@limbs[at], strike)
      unused = @unused_by(strike)
      is_broken = limb.damage == full_health(limb)
      Scene {
        ..self,
        place: at,
        limbs: @limbs.with_item_at(at, limb),
        open: if is_broken { unused.filter(each => each.part != strike.part) } else { unused },
      }
    }
  }
}

pub spec fn Scene.opening_from(self, leave: Leave) -> Opening {
  lasts = match leave.opening {
    :rope => 72h
    :frost => 12h
    :crack => 36h
  }

  Opening {
    number: Size.of(@made) else 0,
    kind: leave.opening,
    part: leave.part,
    maker: @fixed.visitor,
    expires_at: @fixed.now + lasts,
  }
}

pub spec fn Scene.target(self, limb: Limb) -> Target {
  part = limb.part
  is_bared = not part.guarded_by.is_empty() and every other in @limbs {
    not part.guarded_by.has(other.part.name) or other.damage == full_health(other)
  }

  Target {
    part: part.name,
    health_left: full_health(limb) - limb.damage,
    guard: if is_bared { 0 } else { part.guard },
    weak_to: part.weak_to,
    braced_against: @fixed.braced_against,
  }
}

pub spec fn Scene.struck(self, limb: Limb, strike: Strike) -> Limb {
  damage = limb.damage + @target(limb).whole_force(strike.using)
  Limb { ..limb, damage: min(max(damage, 0), full_health(limb)) }
}

pub spec fn Scene.unused_by(self, strike: Strike) -> [Opening] {
  @open.filter(opening => not @is_used_by(strike, opening))
}

pub spec fn Scene.is_used_by(self, strike: Strike, opening: Opening) -> Bool {
  strike.using.has(opening.kind)
    and on_offer(@open, opening.kind, strike.part, @fixed.visitor, @fixed.now) == opening
}

// ## A whole visit

// Once the giant has fallen, the remaining actions are dropped.
pub spec fn Scene.after_all(self, actions: [Action]) -> Scene {
  last = actions.last() else return self
  before = @after_all(actions[..actions.size - 1])
  if before.has_fallen() { before } else { before.after(last) }
}

pub spec fn Scene.allows_all(self, actions: [Action]) -> Bool {
  every step, action in actions {
    @after_all(actions[..step]).has_fallen()
      or @after_all(actions[..step]).objection(action) is none
  }
}

// There's an event for each action until the giant falls, and it's what comes of that action.
pub spec fn Scene.plays_out(self, actions: [Action], events: [Event]) -> Bool {
  events.size <= actions.size
    and (events.size == actions.size or @after_all(actions[..events.size]).has_fallen())
    and every step, event in events { @after_all(actions[..step]).is_next(actions[step], event) }
}

pub spec fn Scene.is_next(self, action: Action, event: Event) -> Bool {
  not @has_fallen() and @objection(action) is none and @leads_to(action, event)
}

pub proof fn stays_fallen(start: Scene, actions: [Action], done: Int, later: Int) {
  require 0 <= done <= later <= actions.size, start.after_all(actions[..done]).has_fallen()
  claim start.after_all(actions[..later]) == start.after_all(actions[..done])

  if done < later { stays_fallen(start, actions, done, later - 1) }
}
