// The rules that every change to the stored data has to follow, by subject. Each is enforced in one
// of three ways:
// - Most are both guarded and proved. `keeps_rule` tests the rows that changed, and refuses to save
//   a change that breaks it. The `proved require` after it shows that no route ever tries to.
// - Three are only guarded, by `guard_rule`. Each is a second check of something that's proved
//   elsewhere, and says what it adds to that proof.
// - Those at the end of `rules` are only proved. They speak of every row, or of every visit
//   that could have been made, so they can't be run.
part of state

pub State is saved_state.Stored {
  keeps_members = true

  fn rules(before: State, after: State, edit tx: Tx) {
    // A new table won't compile until it's listed here.
    State { giants: _, guilds: _, raids: _, parties: _, visits: _ } = after

    check_giants(before, after, edit tx)
    check_names(before, after, edit tx)
    check_guilds(before, after, edit tx)
    check_raids(before, after, edit tx)
    check_visits(before, after, edit tx)
    check_parties(before, after, edit tx)
    check_loot(before, after, edit tx)

    // history.stet, stakes.stet and places.stet say what these mean. They have to stay in this
    // function, which only passes its helpers' proofs on to the routes if it has some of its own.
    // The tests that break a rule on purpose skip the proofs, and package.stet lets no route do so.
    if not tx.skips_proof {
      proved require after.raids_follow(before, tx.user_id, tx.now)
      proved require after.revives_no_opening(before)
      proved require after.visits_follow(before, tx.now)
      proved require after.repeats_no_visit(before)
      proved require after.doubles_no_stake(before)
      proved require after.starts_no_futile_raid(before)
      proved require if before.seats_all_raiders() { after.seats_all_raiders() }
    }
  }
}

fn check_giants(before: State, after: State, edit tx: Tx) {
  only_designers_publish = tx.keeps_rule(
    "only a designer publishes a giant",
    after.giants.all_changes(before.giants, (_, _, _) => tx.role >= designer_role),
  )
  proved require only_designers_publish

  giants_never_change = tx.keeps_rule(
    "a published giant never changes",
    after.giants.all_old_rows(before.giants, _ => false),
  )
  proved require giants_never_change

  at_most_one_trophy = tx.keeps_rule(
    "a giant has at most one trophy",
    after.giants.all_changes(before.giants, (_, _, now) => {
      now is not some(design) or design.loot.count(treasure => treasure.trophy) <= 1
    }),
  )
  proved require at_most_one_trophy
}

// This isn't part of the type Name, since some names that were saved earlier would break it.
fn check_names(before: State, after: State, edit tx: Tx) {
  of_guilds =
    after.guilds.all_new_values(before.guilds, guild => guild.name, name => not name.has_controls())
  of_giants = after.giants.all_changes(before.giants, (_, _, now) => {
    now is not some(design)
      or (not design.name.has_controls()
        and design.parts.all(part => not part.name.has_controls())
        and design.loot.all(treasure => not treasure.name.has_controls()))
  })

  names_are_clean = tx.keeps_rule("a new name has no control characters", of_guilds and of_giants)
  proved require names_are_clean
}

fn check_guilds(before: State, after: State, edit tx: Tx) {
  only_its_roster_changes_it = tx.keeps_rule(
    "only someone on a guild's roster changes it",
    after.guilds.all_old_rows(before.guilds, guild => guild.lists(tx.user_id)),
  )
  proved require only_its_roster_changes_it

  // An award can't be read without its guild, even after everyone has left.
  guilds_are_never_removed = tx.keeps_rule(
    "a guild is never removed",
    after.guilds.all_changes(before.guilds, (_, _, now) => now is not none),
  )
  proved require guilds_are_never_removed

  people_join_by_consent = tx.keeps_rule(
    "people join a guild themselves, and by invitation",
    after.guilds.all_changes(before.guilds, (_, was, now) => {
      now is not some(guild) or guild.members.all(id => match was {
        some(earlier) => earlier.members.has(id) or (id == tx.user_id and earlier.invited.has(id))
        none => id == tx.user_id
      })
    }),
  )
  proved require people_join_by_consent

  // So a stranger, even one who's invited, can't change anyone's list of the guilds they've joined.
  only_members_rename_or_remove = tx.keeps_rule(
    "only a member renames a guild or removes a member",
    after.guilds.all_changes(before.guilds, (_, was, now) => {
      was is not some(earlier)
        or earlier.members.has(tx.user_id)
        or (now is some(guild)
          and guild.name == earlier.name
          and earlier.members.all(id => guild.members.has(id)))
    }),
  )
  proved require only_members_rename_or_remove
}

fn check_raids(before: State, after: State, edit tx: Tx) {
  // A party counts as part of its raid.
  only_members_touch_raids = tx.keeps_rule(
    "only a guild's members touch its raids",
    after.raids.all_changes(before.raids, (key, _, _) => before.has_member(key.0, tx.user_id))
      and after.parties.all_changes(
        before.parties,
        (key, _, _) => before.has_member(key.0, tx.user_id),
      ),
  )
  proved require only_members_touch_raids

  fallen_raids_are_final = tx.keeps_rule(
    "a raid is final once its loot is awarded",
    after.raids.all_old_rows(before.raids, raid => not raid.fight.has_fallen()),
  )
  proved require fallen_raids_are_final

  raids_only_go_forward = tx.keeps_rule(
    "a raid is never removed or put back",
    after.raids.all_changes(before.raids, (_, was, now) => {
      was is not some(earlier) or (now is some(raid) and raid.fight.is_no_older_than(earlier.fight))
    }),
  )
  proved require raids_only_go_forward

  raids_keep_their_size = tx.keeps_rule(
    "a raid's full health and loot never change",
    after.raids.all_changes(before.raids, (_, was, now) => {
      was is not some(earlier)
        or (now is some(raid)
          and raid.giant_id == earlier.giant_id
          and raid.scale == earlier.scale
          and raid.fight.full_healths() == earlier.fight.full_healths())
    }),
  )
  proved require raids_keep_their_size
}

fn State.has_member(self, guild_id: Str, id: Str) -> Bool {
  claim result == @has_member_spec(guild_id, id)

  @guilds.get(guild_id) is some(guild) and guild.members.has(id)
}

fn check_visits(before: State, after: State, edit tx: Tx) {
  visits_are_own_and_final = tx.keeps_rule(
    "a visit is recorded under its visitor, for good",
    after.visits.all_changes(before.visits, (_, was, now) => {
      was is none and now is some(visit) and visit.member == tx.user_id
    }),
  )
  proved require visits_are_own_and_final
}

fn check_parties(before: State, after: State, edit tx: Tx) {
  parties_last_with_their_raids = tx.keeps_rule(
    "a party begins with its raid, and is never removed",
    after.parties.all_changes(before.parties, (key, was, now) => {
      now is not none and (was is not none or not before.raids.has(key))
    }),
  )
  proved require parties_last_with_their_raids

  parties_close_with_their_raids = tx.keeps_rule(
    "a party is final once its raid is over",
    after.parties.all_changes(before.parties, (key, _, _) => {
      before.raids.read(key, raid => raid.fight.is_underway_at(tx.now)) != false
    }),
  )
  proved require parties_close_with_their_raids

  // The proof of this, in `rules`, assumes that it was true before the change. The guard
  // assumes nothing.
  tx.guard_rule(
    "a party fits its places, and has everyone who has visited",
    after.parties.all_changes(before.parties, (key, _, _) => after.seats_raiders_of(key))
      and after.raids.all_changes(before.raids, (key, _, _) => after.seats_raiders_of(key)),
  )
}

fn State.seats_raiders_of(self, key: (Text, Text)) -> Bool {
  party = @parties.get(key) else return true
  @raids.read(key, raid => {
    party.members.size <= raid.scale.places
      and raid.fight.raiders().all(raider => party.members.has(raider))
  }) == true
}

// It's proved that the shares which are saved come from `loot.divide`, and that has its own claims.
// An award is final, so these two guards check it again. They use none of the code that grows or
// divides the loot, so that they'd catch a slip in that or in its claims.
fn check_loot(before: State, after: State, edit tx: Tx) {
  tx.guard_rule(
    "each piece of loot is awarded once, when the giant falls",
    after.raids.all_changes(before.raids, (_, _, now) => {
      now is not some(raid)
        or (after.giants.get(raid.giant_id) is some(design) and raid.awards_all_of(design))
    }),
  )

  tx.guard_rule(
    "shares follow the raid's credit",
    after.raids.all_changes(before.raids, (_, _, now) => {
      now is not some(raid) or raid.shares_follow_credit()
    }),
  )
}

fn Raid.awards_all_of(self, design: Giant) -> Bool {
  if not @fight.has_fallen() { return @shares.is_empty() }
  awarded = @shares.flat_map(share => share.pieces).sorted_by(piece => piece.number)
  designed = design.loot.flat_map(treasure => {
    List.filled_by(treasure.count * @scale.places / @scale.made_for, at => {
      Treasure { ..treasure, trophy: treasure.trophy and at == 0 }
    })
  })

  awarded == List.filled_by(designed.size, at => {
    Treasure { name, worth, trophy, .. } = designed[at]
    Piece { number: at + 1, name, worth, trophy }
  })
}

fn Raid.shares_follow_credit(self) -> Bool {
  if not @fight.has_fallen() { return true }
  worths = @shares.map(share => (share.credit, share.pieces.sum(piece => Int(piece.worth))))
  @shares.size == @fight.credits.size
    and Map.of(@shares, share => (share.member, share.credit)) == @fight.credits
    and worths.all(((credit, worth)) => {
      worths.all(((other_credit, other_worth)) => credit <= other_credit or worth >= other_worth)
    })
}
