// The stored data, and how an account is taken out of it.

// Who may see and do what, and the rules that every change has to follow.
part access, rules

// What the routes do with the tables.
part awards, bonds, parties, raids, visits

// What's proved of them. Nothing in these runs.
part history, places, privacy, stakes

import error
import json { Json }
import server/http { SignedIn }
import server/members
import server/saved_state { Tx }
import server/store
import ./action { Actions, Event, Reason, Refusal }
import ./dealing { Piece }
import ./fight { Fight }
import ./giant { Giant, Name, Treasure }
import ./growth { Lot, Scale }
import ./guild { Guild, Hour, max_roster }
import ./loot { Share }
import ./paging { Page, Wanted }
import ./week { Week }

// An account's role includes those below it, and a player's is 0.
pub const designer_role = 1
pub const operator_role = 2

const max_guilds_founded = 100  // by one account

// How many guilds one change clears of a deleted account. Everyone else's writes wait for that.
const guilds_per_batch = 20

pub data GuildIndexes {
  listed: store.Index<Text>,  // by each member and invitee
  member: store.Index<Text>,
  invitee: store.Index<Text>,
  founder: store.Index<Text>,
}

pub GuildIndexes is store.Indexes<Text, Guild> {
  fn add_keys(edit self, _id: Text, guild: Guild) {
    claim every id: Text {
      @member.has(id) == ((old @member).has(id) or guild.members.has(id))
    }

    claim every id: Text {
      @listed.has(id) == ((old @listed).has(id) or guild.lists(id))
    }

    roster = guild.members + guild.invited
    for done, listed in roster {
      invariant every id: Text {
        @listed.has(id) == ((old @listed).has(id) or roster[..done].has(id))
      }

      @listed.add(listed)
    }

    for id in guild.members { @member.add(id) }
    for id in guild.invited { @invitee.add(id) }
    @founder.add(guild.founder)
  }
}

// `shares` is empty until the giant falls, and is the only record of who won what.
pub data Raid {
  giant_id: Text,
  giant_name: Text,
  started_at: Moment,
  fight: Fight,
  shares: List<Share> = [],
  scale: Scale = Scale {},  // how far its giant's health and loot have grown
}

// Those who have one of a raid's places, in the order added. A raid has a party if its giant has a
// `made_for`. It's a row of its own because one player can be in many, and their raids may be too
// large to save again in the one change that deletes an account.
pub data Party { members: List<Text> }

pub data RaidIndexes {
  felled: store.Index<(Text, Text)>,    // by guild and giant
  winner: store.Index<(Text, Moment)>,  // by each member with a share, and when the giant fell
  bound: store.Index<(Text, Text)>,     // by member and giant, as of when the raid was saved
}

pub RaidIndexes is store.Indexes<(Text, Text), Raid> {
  fn add_keys(edit self, key: (Text, Text), raid: Raid) {
    claim every bond: (Text, Text) {
      @bound.has(bond)
        == ((old @bound).has(bond) or (bond.1 == raid.giant_id and raid.binds(bond.0)))
    }

    if raid.fight.has_fallen() { @felled.add_unique((key.0, raid.giant_id)) }
    for share in raid.shares { @winner.add((share.member, raid.fight.week.now)) }
    bound = raid.bound_members()
    for done, member in bound {
      invariant every bond: (Text, Text) {
        @bound.has(bond)
          == ((old @bound).has(bond) or (bond.1 == raid.giant_id and bound[..done].has(bond.0)))
      }

      @bound.add((member, raid.giant_id))
    }
  }
}

pub data Visit { member: Text, day: Int, at: Moment, events: List<Event> }

pub type State {
  pub giants: store.Table<Text, Giant> = store.Table(),
  guilds: store.Table<Text, Guild, store.InMemory, GuildIndexes> = store.Table(),

  // By guild and id.
  raids: store.Table<(Text, Text), Raid, store.InMemory, RaidIndexes> = store.Table(),
  parties: store.Table<(Text, Text), Party> = store.Table(),

  // By guild, raid and id.
  visits: store.Table<(Text, Text, Text), Visit> = store.Table(),
}

pub State is store.Tables

pub const database = saved_state.Database<State>.new()

spec fn State.has_member_spec(self, guild_id: Str, id: Str) -> Bool {
  @guilds.row(guild_id) is some(guild) and guild.members.has(id)
}

// Deletes the user's account. They leave their guilds in the same change, so a leader's place and
// invitations never outlast it, and nor does an unused place in a party.
pub fn State.delete_account(edit self, edit tx: Tx) {
  claim if succeeds {
    every id: Text { not @has_member_spec(id, old tx.user_id) }
  }

  joined = @guilds.all_with_key(it => it.member, tx.user_id).keys()
  for done, id in joined {
    invariant every other: Text {
      if @has_member_spec(other, tx.user_id) { joined[done..].has(other) }
    }

    invariant every key: (Text, Text) {
      @parties.row(key) == (old @parties).row(key) or (old self).has_member_spec(key.0, tx.user_id)
    }

    @forfeit_place(id, tx.user_id, tx.now)
    _ = @guilds.update(id, guild => guild.remove(tx.user_id))
  }

  members.remove_account(edit tx, tx.user_id, members.as_self(), database)
}

// The library calls this soon after an account has been deleted, and again for as long as it
// returns true, even after a restart. The invitations that the account was sent wait until now, and
// go a batch at a time, since strangers can send any number of them.
pub fn State.clear_invitations(edit self, edit tx: Tx, _member_id: Str) -> Bool {
  claim if not result {
    every id: Text {
      @guilds.row(id) is not some(guild) or not guild.lists(tx.user_id)
    }
  }

  // A new table won't compile until it's listed here. Raids, parties and visits are the guild's
  // history, and keep the account's id so that their credit still adds up.
  State { giants: _, guilds: _, raids: _, parties: _, visits: _ } = self
  batch = @guilds.all_with_key(it => it.listed, tx.user_id).limit(guilds_per_batch).keys()
  for id in batch {
    _ = @guilds.update(id, guild => {
      guild.remove(tx.user_id)

      // Other deleted accounts go too, so that the roster isn't saved again for each of them.
      guild.invited.retain(invitee => tx.members.get(invitee) is not none)
    })
  }

  not batch.is_empty()
}
