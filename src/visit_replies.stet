// What a guild's members are sent about a visit.
import json { Json }
import server/members { Members }
import ./accounts { name_of }
import ./action { Event }
import ./state { Visit }

pub data VisitReply { member: Text?, day: Int, at: Moment, events: List<EventReply> }
pub VisitReply is Json { writes_null = true }

pub type EventReply = climbed(ClimbReply) | struck(BlowReply)
pub EventReply is Json { tag = :member("event") }

pub data ClimbReply { part: Text }
pub data BlowReply { part: Text, damage: Int }

pub fn describe_visit(visit: Visit, people: Members) -> VisitReply {
  VisitReply {
    member: name_of(people, visit.member),
    day: visit.day,
    at: visit.at,
    events: visit.events.map(event => describe_event(event)),
  }
}

fn describe_event(event: Event) -> EventReply {
  match event {
    :climbed(part) => :climbed(ClimbReply { part })
    :struck(blow) => :struck(BlowReply { part: blow.part, damage: blow.damage })
  }
}
