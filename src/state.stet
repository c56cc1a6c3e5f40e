// The stored data, and the rules that every change to it has to follow.

// Who may see and do what.
part access

// What the routes do with the tables.
part awards, bonds, parties, raids, visits

// What's proved of them. Nothing in these runs.
part history, places, privacy, stakes

import error
import json { Json }
import server/http { SignedIn }
import server/members
import server/saved_state { Tx }
import server/store
import ./action { Actions, Event, Reason, Refusal }
import ./dealing { Piece }
import ./fight { Fight }
import ./giant { Giant, Name, Treasure }
import ./growth { Lot, Scale }
import ./guild { Guild, Hour, max_roster }
import ./loot { Share }
import ./paging { Page, Wanted }
import ./week { Week }

// An account's role includes those below it, and a player's is 0.
pub const designer_role = 1
pub const operator_role = 2

const max_guilds_founded = 100  // by one account

// How many guilds one change clears of a deleted account. Everyone else's writes wait for that.
const guilds_per_batch = 20

pub data GuildIndexes {
  listed: store.Index<Text>,  // by each member and invitee
  member: store.Index<Text>,
  invitee: store.Index<Text>,
  founder: store.Index<Text>,
}

pub GuildIndexes is store.Indexes<Text, Guild> {
  fn add_keys(edit self, _id: Text, guild: Guild) {
    claim every id: Text {
      @member.has(id) == ((old @member).has(id) or guild.members.has(id))
    }

    claim every id: Text {
      @listed.has(id) == ((old @listed).has(id) or guild.lists(id))
    }

    roster = guild.members + guild.invited
    for done, listed in roster {
      invariant every id: Text {
        @listed.has(id) == ((old @listed).has(id) or roster[..done].has(id))
      }

      @listed.add(listed)
    }

    for id in guild.members { @member.add(id) }
    for id in guild.invited { @invitee.add(id) }
    @founder.add(guild.founder)
  }
}

// `shares` is empty until the giant falls, and is the only record of who won what.
pub data Raid {
  giant_id: Text,
  giant_name: Text,
  started_at: Moment,
  fight: Fight,
  shares: List<Share> = [],
  scale: Scale = Scale {},  // how far its giant's health and loot have grown
}

// Those who have one of a raid's places, in the order added. A raid has a party if its giant has a
// `made_for`. It's a row of its own because one player can be in many, and their raids may be too
// large to save again in the one change that deletes an account.
pub data Party { members: List<Text> }

pub data RaidIndexes {
  felled: store.Index<(Text, Text)>,    // by guild and giant
  winner: store.Index<(Text, Moment)>,  // by each member with a share, and when the giant fell
  bound: store.Index<(Text, Text)>,     // by member and giant, as of when the raid was saved
}

pub RaidIndexes is store.Indexes<(Text, Text), Raid> {
  fn add_keys(edit self, key: (Text, Text), raid: Raid) {
    claim every bond: (Text, Text) {
      @bound.has(bond)
        == ((old @bound).has(bond) or (bond.1 == raid.giant_id and raid.binds(bond.0)))
    }

    if raid.fight.has_fallen() { @felled.add_unique((key.0, raid.giant_id)) }
    for share in raid.shares { @winner.add((share.member, raid.fight.week.now)) }
    bound = raid.bound_members()
    for done, member in bound {
      invariant every bond: (Text, Text) {
        @bound.has(bond)
          == ((old @bound).has(bond) or (bond.1 == raid.giant_id and bound[..done].has(bond.0)))
      }

      @bound.add((member, raid.giant_id))
    }
  }
}

pub data Visit { member: Text, day: Int, at: Moment, events: List<Event> }

pub type State {
  pub giants: store.Table<Text, Giant> = store.Table(),
  guilds: store.Table<Text, Guild, store.InMemory, GuildIndexes> = store.Table(),

  // By guild and id.
  raids: store.Table<(Text, Text), Raid, store.InMemory, RaidIndexes> = store.Table(),
  parties: store.Table<(Text, Text), Party> = store.Table(),

  // By guild, raid and id.
  visits: store.Table<(Text, Text, Text), Visit> = store.Table(),
}

pub State is store.Tables

pub const database = saved_state.Database<State>.new()

spec fn State.has_member(self, guild_id: Str, id: Str) -> Bool {
  @guilds.row(guild_id) is some(guild) and guild.members.has(id)
}

// Deletes the user's account. They leave their guilds in the same change, so a leader's place and
// invitations never outlast it, and nor does an unused place in a party.
pub fn State.delete_account(edit self, edit tx: Tx) {
  claim if succeeds {
    every id: Text { not @has_member(id, old tx.user_id) }
  }

  joined = @guilds.all_with_key(it => it.member, tx.user_id).keys()
  for done, id in joined {
    invariant every other: Text {
      if @has_member(other, tx.user_id) { joined[done..].has(other) }
    }

    invariant every key: (Text, Text) {
      @parties.row(key) == (old @parties).row(key) or (old self).has_member(key.0, tx.user_id)
    }

    @forfeit_place(id, tx.user_id, tx.now)
    _ = @guilds.update(id, guild => guild.remove(tx.user_id))
  }

  members.remove_account(edit tx, tx.user_id, members.as_self(), database)
}

// The library calls this soon after an account has been deleted, and again for as long as it
// returns true, even after a restart. The invitations that the account was sent wait until now, and
// go a batch at a time, since strangers can send any number of them.
pub fn State.remove_member(edit self, edit tx: Tx, _member_id: Str) -> Bool {
  claim if not result {
    every id: Text {
      @guilds.row(id) is not some(guild) or not guild.lists(tx.user_id)
    }
  }

  // A new table won't compile until it's listed here. Raids, parties and visits are the guild's
  // history, and keep the account's id so that their credit still adds up.
  State { giants: _, guilds: _, raids: _, parties: _, visits: _ } = self
  batch = @guilds.all_with_key(it => it.listed, tx.user_id).limit(guilds_per_batch).keys()
  for id in batch {
    _ = @guilds.update(id, guild => {
      guild.remove(tx.user_id)

      // Other deleted accounts go too, so that the roster isn't saved again for each of them.
      guild.invited.retain(invitee => tx.members.get(invitee) is not none)
    })
  }

  not batch.is_empty()
}

pub State is saved_state.Stored {
  keeps_members = true

  fn rules(before: State, after: State, edit tx: Tx) {
    // A new table won't compile until it's listed here.
    State { giants, guilds, raids, parties, visits } = after

    by_designer = giants.all_changes(before.giants, (_, _, _) => tx.role >= designer_role)
    kept_by_designer = tx.keeps_rule("only a designer publishes a giant", by_designer)
    proved require kept_by_designer

    is_fixed = giants.all_old_rows(before.giants, _ => false)
    kept_is_fixed = tx.keeps_rule("a published giant never changes", is_fixed)
    proved require kept_is_fixed

    has_one_trophy = giants.all_changes(before.giants, (_, _, now) => {
      now is not some(design) or design.loot.count(treasure => treasure.trophy) <= 1
    })

    kept_has_one_trophy = tx.keeps_rule("a giant has at most one trophy", has_one_trophy)
    proved require kept_has_one_trophy

    // This isn't part of the type Name, since some names that were saved earlier would break it.
    is_clean = guilds.all_new_values(
      before.guilds,
      guild => guild.name,
      name => not name.has_controls(),
    )
      and giants.all_changes(before.giants, (_, _, now) => {
        now is not some(design)
          or (not design.name.has_controls()
            and design.parts.all(part => not part.name.has_controls())
            and design.loot.all(treasure => not treasure.name.has_controls()))
      })

    kept_is_clean = tx.keeps_rule("a new name has no control characters", is_clean)
    proved require kept_is_clean

    by_insider = guilds.all_old_rows(before.guilds, guild => guild.lists(tx.user_id))
    kept_by_insider = tx.keeps_rule("only someone on a guild's roster changes it", by_insider)
    proved require kept_by_insider

    // An award can't be read without its guild, even after everyone has left.
    stays = guilds.all_changes(before.guilds, (_, _, now) => now is not none)
    kept_stays = tx.keeps_rule("a guild is never removed", stays)
    proved require kept_stays

    by_consent = guilds.all_changes(before.guilds, (_, was, now) => {
      now is not some(guild) or guild.members.all(id => match was {
        some(earlier) => earlier.members.has(id) or (id == tx.user_id and earlier.invited.has(id))
        none => id == tx.user_id
      })
    })

    kept_by_consent = tx.keeps_rule("people join a guild themselves, and by invitation", by_consent)
    proved require kept_by_consent

    // So a stranger, even one who's invited, can't change anyone's list of the guilds they've
    // joined.
    by_fellow = guilds.all_changes(before.guilds, (_, was, now) => {
      was is not some(earlier)
        or earlier.members.has(tx.user_id)
        or (now is some(guild)
          and guild.name == earlier.name
          and earlier.members.all(id => guild.members.has(id)))
    })

    kept_by_fellow = tx.keeps_rule("only a member renames a guild or removes a member", by_fellow)
    proved require kept_by_fellow

    by_member = raids.all_changes(before.raids, ((guild_id, _), _, _) => {
      before.guilds.get(guild_id) is some(guild) and guild.members.has(tx.user_id)
    })
      and parties.all_changes(before.parties, ((guild_id, _), _, _) => {
        before.guilds.get(guild_id) is some(guild) and guild.members.has(tx.user_id)
      })

    kept_by_member = tx.keeps_rule("only a guild's members touch its raids", by_member)
    proved require kept_by_member

    is_own = visits.all_changes(before.visits, (_, was, now) => {
      was is none and now is some(visit) and visit.member == tx.user_id
    })

    kept_is_own = tx.keeps_rule("a visit is recorded under its visitor, for good", is_own)
    proved require kept_is_own

    still_open = raids.all_old_rows(before.raids, raid => not raid.fight.has_fallen())
    kept_still_open = tx.keeps_rule("a raid is final once its loot is awarded", still_open)
    proved require kept_still_open

    goes_forward = raids.all_changes(before.raids, (_, was, now) => {
      was is not some(earlier) or (now is some(raid) and raid.fight.is_no_older_than(earlier.fight))
    })

    kept_goes_forward = tx.keeps_rule("a raid is never removed or put back", goes_forward)
    proved require kept_goes_forward

    keeps_size = raids.all_changes(before.raids, (_, was, now) => {
      was is not some(earlier)
        or (now is some(raid)
          and raid.giant_id == earlier.giant_id
          and raid.scale == earlier.scale
          and raid.fight.full_healths() == earlier.fight.full_healths())
    })

    kept_keeps_size = tx.keeps_rule("a raid's full health and loot never change", keeps_size)
    proved require kept_keeps_size

    with_raid = parties.all_changes(before.parties, (key, was, now) => {
      now is not none and (was is not none or not before.raids.has(key))
    })

    kept_with_raid = tx.keeps_rule("a party begins with its raid, and is never removed", with_raid)
    proved require kept_with_raid

    in_time = parties.all_changes(before.parties, (key, _, _) => {
      before.raids.read(key, raid => raid.fight.is_underway_at(tx.now)) != false
    })

    kept_in_time = tx.keeps_rule("a party is final once its raid is over", in_time)
    proved require kept_in_time

    all_seated = parties.all_changes(before.parties, (key, _, _) => after.seats_raiders_of(key))
      and raids.all_changes(before.raids, (key, _, _) => after.seats_raiders_of(key))

    tx.guard_rule("a party fits its places, and has everyone who has visited", all_seated)

    all_awarded = raids.all_changes(before.raids, (_, _, now) => {
      now is not some(raid)
        or (giants.get(raid.giant_id) is some(design) and raid.awards_all_of(design))
    })

    tx.guard_rule("each piece of loot is awarded once, when the giant falls", all_awarded)

    by_credit = raids.all_changes(before.raids, (_, _, now) => {
      now is not some(raid) or raid.shares_follow_credit()
    })

    tx.guard_rule("shares follow the raid's credit", by_credit)

    // The tests that break a rule on purpose skip the proofs, and package.stet lets no route do so.
    if not tx.skips_proof {
      proved require after.raids_follow(before, tx.user_id, tx.now)
      proved require after.revives_no_opening(before)
      proved require after.visits_follow(before, tx.now)
      proved require after.repeats_no_visit(before)
      proved require after.doubles_no_stake(before)
      proved require after.starts_no_futile_raid(before)
      proved require if before.seats_all_raiders() { after.seats_all_raiders() }
    }
  }
}

fn State.seats_raiders_of(self, key: (Text, Text)) -> Bool {
  party = @parties.get(key) else return true
  @raids.read(key, raid => {
    party.members.size <= raid.scale.places
      and raid.fight.raiders().all(raider => party.members.has(raider))
  }) == true
}

// These two use no function of the loot's or of growth.stet, so that a slip in one is caught here.
fn Raid.awards_all_of(self, design: Giant) -> Bool {
  if not @fight.has_fallen() { return @shares.is_empty() }
  awarded = @shares.flat_map(share => share.pieces).sorted_by(piece => piece.number)
  designed = design.loot.flat_map(treasure => {
    List.filled_by(treasure.count * @scale.places / @scale.made_for, at => {
      Treasure { ..treasure, trophy: treasure.trophy and at == 0 }
    })
  })

  awarded == List.filled_by(designed.size, at => {
    Treasure { name, worth, trophy, .. } = designed[at]
    Piece { number: at + 1, name, worth, trophy }
  })
}

fn Raid.shares_follow_credit(self) -> Bool {
  if not @fight.has_fallen() { return true }
  worths = @shares.map(share => (share.credit, share.pieces.sum(piece => Int(piece.worth))))
  @shares.size == @fight.credits.size
    and Map.of(@shares, share => (share.member, share.credit)) == @fight.credits
    and worths.all(((credit, worth)) => {
      worths.all(((other_credit, other_worth)) => credit <= other_credit or worth >= other_worth)
    })
}
