// What a visitor asks to do, and how that turns out.
import json { Json }
import ./blow { Blow }
import ./giant { max_actions, Name, OpeningKind }
import ./openings { Opening }
import ./tactics { Tactic }

// Each action first takes the visitor to its part, and a climb does nothing more.
pub type Action = climb(Climb) | leave(Leave) | strike(Strike)
pub Action is Json { tag = :member("do") }

pub data Climb { part: Name }
pub data Leave { part: Name, opening: OpeningKind }
pub data Strike { part: Name, using: Kinds = [] }

pub type Kinds = List<OpeningKind>
  where it.size <= 3 and Set.of(it).size == it.size, "can have each kind of opening once"

pub type Actions = List<Action> where 1 <= it.size <= max_actions, "must have 1 to 6 actions"

pub fn Action.part(self) -> Name {
  match self {
    :climb(climb) => climb.part
    :leave(leave) => leave.part
    :strike(strike) => strike.part
  }
}

// A rope takes a striker to its part from anywhere.
pub fn Action.is_swing(self) -> Bool { self is :strike(strike) and strike.using.has(:rope) }

pub type Event = climbed(Text) | left(Opening) | struck(Blow)

pub spec fn Event.credit_for(self, member: Str, visitor: Str) -> Int {
  if self is :struck(blow) { blow.credit_for(member, visitor) } else { 0 }
}

pub spec fn Event.uses_of(self, number: Int) -> Int {
  if self is :struck(blow) { blow.uses_of(number) } else { 0 }
}

pub spec fn Event.damage(self) -> Int {
  if self is :struck(blow) { blow.damage } else { 0 }
}

pub spec fn Event.count_for(self, tactic: Tactic) -> Int {
  if self is :struck(blow) { tactic.count_for(blow.kinds()) } else { 0 }
}

// This is what the action asked for. A blow lists one opening for each kind in `using` and no
// others, and they were all on the part that it struck.
pub spec fn Event.answers(self, action: Action) -> Bool {
  match action {
    :climb(climb) => self is :climbed(part) and part == climb.part
    :leave(leave) => self is :left(left) and left.kind == leave.opening and left.part == leave.part
    :strike(strike) => {
      self is :struck(blow)
        and blow.part == strike.part
        and blow.kinds() == strike.using
        and every help in blow.helps { help.opening.part == strike.part }
    }
  }
}

pub table Reason  | message: Literal {
  raid_over       | "This raid is over."
  not_in_party    | "You have no place in this raid's party."
  bound_elsewhere | "You're bound to another raid on this giant."
  already_visited | "You've had today's visit. Come back after nightfall."
  raid_full       | "This raid has as many raiders as it can hold."
  no_such_part    | "names a part that this giant doesn't have"
  out_of_reach    | "names a part that you can't reach from where you are"
  part_broken     | "names a part that's already broken"
  no_opening      | "needs an opening that nobody else has left there, or that's expired or been used"
  no_room         | "leaves an opening on a giant that can hold no more"
}

// `action` is the position of the action at fault, if it's one of them.
pub data Refusal { reason: Reason, action: Int? = none }
