// A slow, plain version of the game, written from its rules. It shares no code with the real one,
// keeps every opening and blow for ever, and works everything out afresh from those.
import ./action { Action }
import ./giant { Part }

data Left { kind: Text, part: Text, maker: Text, until: Int, is_used: Bool = false }
data Hit { day: Int, part: Text, damage: Int, tactics: List<Text>, credits: List<(Text, Int)> }

// Times are in hours since the raid began, which was at a nightfall.
pub type Model {
  parts: List<Part>,
  places: Int,
  made_for: Int,
  left: List<Left> = [],
  hits: List<Hit> = [],
  visits: List<(Text, Int)> = [],
}

pub fn Model.new(parts: [Part], party_size: Int, made_for: Int) -> Model {
  Model { parts, places: if party_size > made_for { party_size } else { made_for }, made_for }
}

fn Model.health_of(self, part: Part) -> Int {
  product = part.health * @places
  product / @made_for + if product % @made_for == 0 { 0 } else { 1 }
}

pub fn Model.damage_to(self, name: Str) -> Int {
  @hits.filter(hit => hit.part == name).sum(hit => hit.damage)
}

pub fn Model.credit_of(self, member: Str) -> Int {
  @hits.flat_map(hit => hit.credits).filter(pair => pair.0 == member).sum(pair => pair.1)
}

fn Model.is_broken(self, name: Str) -> Bool {
  @parts.any(part => part.name == name and @damage_to(name) == @health_of(part))
}

pub fn Model.has_fallen(self) -> Bool {
  @parts.filter(part => part.vital).all(part => @is_broken(part.name))
}

fn Model.brace_on(self, today: Int) -> Text {
  for day in reverse 0..today {
    tactics = @hits.filter(hit => hit.day == day).flat_map(hit => hit.tactics)
    for name in ["crack", "rope", "frost", "bare"] {
      uses = tactics.count(each => each == name)
      if uses > 0 and tactics.all(other => tactics.count(each => each == other) <= uses) {
        return name
      }
    }
  }

  "nothing"
}

// Returns the model after the visit, or none if it isn't allowed.
pub fn Model.after(self, member: Str, actions: [Action], hour: Int) -> Model? {
  if @has_fallen() or hour >= 7 * 24 or @visits.has((member, hour / 24)) { return none }
  var next = copy self, standing_on: Part? = none
  next.visits.push((member, hour / 24))
  for action in actions {
    if next.has_fallen() { break }
    (name, has_rope) = match action {
      :climb(climb) => (climb.part, false)
      :leave(leave) => (leave.part, false)
      :strike(strike) => (strike.part, strike.using.has(:rope))
    }

    part = try @parts.first_where(each => each.name == name)
    is_near = match standing_on {
      some(here) => here.name == name or here.joins.has(name) or part.joins.has(here.name)
      none => part.low
    }

    if not is_near and not has_rope { return none }
    standing_on = part
    if action is :climb(_) { continue }
    if next.is_broken(name) { return none }
    if action is :leave(leave) {
      lasts = match leave.opening {
        :frost => 12
        :crack => 36
        :rope => 72
      }

      next.left.push(Left {
        kind: leave.opening.name,
        part: name,
        maker: member,
        until: hour + lasts,
      })
    }

    if action is :strike(strike) {
      next.hits.push(try next.hit(member, part, strike.using.map<Text>(kind => kind.name), hour))
    }
  }

  next
}

fn Model.hit(edit self, member: Str, part: Part, kinds: [Text], hour: Int) -> Hit? {
  brace = @brace_on(hour / 24)
  is_bared = not part.guarded_by.is_empty() and part.guarded_by.all(name => @is_broken(name))
  guard = if is_bared { 0 } else { Int(part.guard) }

  // Each of these is a member, a tactic and its force before the guard.
  var forces: List<(Text, Text, Int)> = []
  forces.push((member, "own", if kinds.is_empty() and brace == "bare" { 25 } else { 100 }))
  for kind in kinds {
    at = try @left.find_where(each => {
      each.kind == kind
        and each.part == part.name
        and each.maker != member
        and not each.is_used
        and hour < each.until
    })

    @left[at].is_used = true
    var force = match kind {
      "rope" => 180
      "frost" => 150
      else => 300
    }

    if part.weak_to.any(weak => weak.name == kind) { force *= 2 }
    if brace == kind { force /= 4 }
    forces.push((@left[at].maker, kind, force))
  }

  absorbed = forces.filter(each => each.1 != "frost").sum(each => each.2 * guard / 100)
  landed = forces.map(((_, kind, force)) => {
    if kind != "frost" {
      force - force * guard / 100
    } else if brace == "frost" {
      force + absorbed / 4
    } else {
      force + absorbed
    }
  })

  damage = min(landed.sum(), @health_of(part) - @damage_to(part.name))
  var credits = List<(Text, Int)>()
  for at in 1..forces.size {
    credits.push((forces[at].0, damage * landed[at] * 2 / (landed.sum() * 3)))
  }

  credits.push((member, damage - credits.sum(pair => pair.1)))
  Hit {
    day: hour / 24,
    part: part.name,
    damage,
    tactics: if kinds.is_empty() { ["bare"] } else { kinds },
    credits,
  }
}
