// What a guild's members are sent about a visit.
import json { Json }
import server/members { Members }
import ./accounts { name_of }
import ./action { Event }
import ./blow { Blow }
import ./giant { OpeningKind }
import ./openings { Opening }
import ./state { Visit }

pub data VisitReply { member: Text?, day: Int, at: Moment, events: List<EventReply> }
pub VisitReply is Json { writes_null = true }

pub type EventReply = climbed(ClimbReply) | left(OpeningReply) | struck(BlowReply)
pub EventReply is Json { tag = :member("event") }

pub data ClimbReply { part: Text }

// `credit` is the striker's own, and the helpers have the rest.
pub data BlowReply { part: Text, damage: Int, credit: Int, helpers: List<HelpReply> }
pub data HelpReply { opening: OpeningReply, credit: Int }

pub data OpeningReply { number: Int, kind: OpeningKind, part: Text, by: Text?, expires_at: Moment }
pub OpeningReply is Json { writes_null = true }

pub fn describe_visit(visit: Visit, people: Members) -> VisitReply {
  VisitReply {
    member: name_of(people, visit.member),
    day: visit.day,
    at: visit.at,
    events: visit.events.map(event => describe_event(event, people)),
  }
}

fn describe_event(event: Event, people: Members) -> EventReply {
  match event {
    :climbed(part) => :climbed(ClimbReply { part })
    :left(opening) => :left(describe_opening(opening, people))
    :struck(blow) => :struck(describe_blow(blow, people))
  }
}

fn describe_blow(blow: Blow, people: Members) -> BlowReply {
  claim result.credit + result.helpers.sum(helper => helper.credit)
    == blow.own_credit + blow.helps.sum(help => help.credit)
  claim result.damage == blow.damage

  // Each helper is shown with their own credit.
  claim result.credit == blow.own_credit and result.helpers.size == blow.helps.size
  claim every at, help in blow.helps {
    result.helpers[at].credit == help.credit
      and result.helpers[at].opening.by == name_of(people, help.opening.maker)
  }

  helpers = blow.helps.map(help => {
    HelpReply { opening: describe_opening(help.opening, people), credit: help.credit }
  })

  BlowReply { part: blow.part, damage: blow.damage, credit: blow.own_credit, helpers }
}

pub fn describe_opening(opening: Opening, people: Members) -> OpeningReply {
  Opening { number, kind, part, maker, expires_at } = opening
  OpeningReply { number, kind, part, by: name_of(people, maker), expires_at }
}
