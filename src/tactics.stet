// The ways of striking that a giant notices, and its count of them.
import ./giant { OpeningKind }

// A bare blow is one that uses no opening. They're in the order that breaks a tie.
pub type Tactic = crack | rope | frost | bare

pub table tactic_of(kind: OpeningKind) -> Tactic {
  :crack => :crack
  :rope  => :rope
  :frost => :frost
}

// How many blows used each tactic.
pub data Tally { crack: Size = 0, rope: Size = 0, frost: Size = 0, bare: Size = 0 }

pub fn Tally.count(self, tactic: Tactic) -> Size {
  match tactic {
    :crack => @crack
    :rope => @rope
    :frost => @frost
    :bare => @bare
  }
}

// 1 if a blow that uses these kinds of opening counts toward this tactic, and otherwise 0.
pub spec fn Tactic.count_for(self, using: [OpeningKind]) -> Int {
  is_used = match self {
    :crack => using.has(:crack)
    :rope => using.has(:rope)
    :frost => using.has(:frost)
    :bare => using.is_empty()
  }

  if is_used { 1 } else { 0 }
}

// A blow counts once for each kind of opening that it used.
pub fn Tally.add_blow(edit self, using: [OpeningKind]) {
  claim every tactic: Tactic {
    @count(tactic) == (old self).count(tactic) + tactic.count_for(using)
  }

  if using.has(:crack) { @crack += 1 }
  if using.has(:rope) { @rope += 1 }
  if using.has(:frost) { @frost += 1 }
  if using.is_empty() { @bare += 1 }
}

// Returns none if no blow was struck.
pub fn Tally.commonest(self) -> Tactic? {
  claim (result is none) == (@crack + @rope + @frost + @bare == 0)
  claim if result is some(best) {
    every tactic: Tactic { @count(tactic) <= @count(best) }
  }

  // A tie goes to crack, then rope, then frost.
  claim if result is some(best) {
    (best == :crack or @crack < @count(best))
      and (best is :crack | :rope or @rope < @count(best))
      and (best != :bare or @frost < @bare)
  }

  var best = Tactic.crack
  for tactic in [Tactic.rope, :frost, :bare] {
    if @count(tactic) > @count(best) { best = tactic }
  }

  if @count(best) > 0 { best } else { none }
}
