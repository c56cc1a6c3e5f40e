// What a guild's members are sent about a raid.
import json { Json }
import server/members { Members }
import ./accounts { name_of }
import ./dealing { Piece, worth_of }
import ./fight { Fight, Limb, Status }
import ./giant { OpeningKind }
import ./growth { Lot }
import ./loot { Share }
import ./state { Raid, RaidView }
import ./tactics { Tactic, Tally }
import ./visit_replies { describe_opening, OpeningReply }

pub data RaidSummary is Json { id: Text, giant: Text, status: Status, started_at: Moment }

pub fn summarize(id: Str, raid: Raid) -> RaidSummary {
  RaidSummary {
    id,
    giant: raid.giant_name,
    status: raid.fight.status(),
    started_at: raid.started_at,
  }
}

pub data RaidReply {
  id: Text,
  giant: Text,
  giant_id: Text,
  status: Status,
  day: Int,
  next_night: Moment?,
  escapes_at: Moment,
  braced_against: Tactic?,
  blows_today: Tally,
  braces_tonight: Tactic?,  // unless more blows change its mind
  you_can_visit: Bool,
  places: Int?,
  party: List<Text?>?,  // in the order added
  loot: List<Lot>,
  parts: List<PartReply>,
  openings: List<OpeningReply>,  // oldest first
  standings: List<Standing>,     // most credit first
  nights: List<NightReply>,
  shares: List<ShareReply>,  // empty until the giant falls
}

pub RaidReply is Json { writes_null = true }

pub data PartReply is Json {
  name: Text,
  health: Int,
  health_left: Int,
  joins: List<Text>,
  low: Bool,
  vital: Bool,
  guard: Int,
  guarded_by: List<Text>,
  weak_to: List<OpeningKind>,
}

pub data NightReply { at: Moment, blows: Tally, braced_against: Tactic? }
pub NightReply is Json { writes_null = true }

pub data Standing { member: Text?, credit: Int }
pub Standing is Json { writes_null = true }

pub data ShareReply { member: Text?, credit: Int, worth: Int, pieces: List<Piece> }
pub ShareReply is Json { writes_null = true }

pub fn describe_raid(id: Str, view: RaidView, people: Members) -> RaidReply {
  raid = view.raid
  fight = raid.fight
  is_underway = fight.status() == :underway
  openings = fight.board.open.filter(_ => is_underway)
  RaidReply {
    id,
    giant: raid.giant_name,
    giant_id: raid.giant_id,
    status: fight.status(),
    day: fight.week.day(),
    next_night: if is_underway { fight.week.next_night } else { none },
    escapes_at: fight.week.last_night(),
    braced_against: fight.week.braced_against(),
    blows_today: fight.week.today,
    braces_tonight: if is_underway { fight.week.brace_tonight() } else { none },
    you_can_visit: view.can_visit,
    places: if view.party is none { none } else { raid.scale.places },
    party: view.party.map(party => party.members.map(member => name_of(people, member))),
    loot: view.loot,
    parts: fight.limbs.map(limb => describe_part(fight, limb)),
    openings: openings.map(opening => describe_opening(opening, people)),
    standings: fight.credits
      .map((member, credit) => Standing { member: name_of(people, member), credit })
      .sorted_by(standing => -standing.credit),
    nights: fight.week.nights.map(night => {
      NightReply { at: night.at, blows: night.blows, braced_against: night.braced_against }
    }),
    shares: raid.shares.map(share => describe_share(share, people)),
  }
}

fn describe_part(fight: Fight, limb: Limb) -> PartReply {
  part = limb.part
  PartReply {
    name: part.name,
    health: limb.health(),
    health_left: limb.health_left(),
    joins: fight.limbs.filter(other => part.is_joined_to(other.part)).map(other => other.part.name),
    low: part.low,
    vital: part.vital,
    guard: fight.guard_on(part),
    guarded_by: part.guarded_by,
    weak_to: part.weak_to,
  }
}

fn describe_share(share: Share, people: Members) -> ShareReply {
  Share { member, credit, pieces } = share
  ShareReply { member: name_of(people, member), credit, worth: worth_of(pieces), pieces }
}
