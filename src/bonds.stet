// A visit binds a player to its raid, so that they win from each giant once. stakes.stet states the
// same rules apart from this code, and each function here claims to agree with it.
part of state

// Whether a raid on this giant binds the member now.
fn State.is_bound(self, member: Str, giant_id: Str, now: Moment) -> Bool {
  claim result == @is_bound_spec(member, giant_id, now)

  @bonds_of(member, giant_id).any(
    key => @raids.read(key, raid => raid.is_won_by(member) or raid.fight.is_underway_at(now))
      == true
  )
}

// Whether the member has won a piece from this giant, in any guild.
fn State.has_won(self, member: Str, giant_id: Str) -> Bool {
  claim result == @has_won_spec(member, giant_id)

  @bonds_of(member, giant_id).any(key => @raids.read(key, raid => raid.is_won_by(member)) == true)
}

// Whether one of its raiders has been bound to another raid since its seventh night. The escape
// that freed them then has to stand, even if the clock is set back.
fn State.is_left_behind(self, raid: Raid) -> Bool {
  claim result == @is_left_behind_spec(raid)

  last_night = raid.fight.week.last_night()
  raid.fight.raiders().any(raider => @bonds_of(raider, raid.giant_id).any(key => {
    @raids.read(key, other => other.fight.week.now >= last_night) == true
  }))
}

// The raids on this giant that bound the member when they were saved. Some may have escaped since.
fn State.bonds_of(self, member: Str, giant_id: Str) -> List<(Text, Text)> {
  claim every key: (Text, Text) {
    result.has(key)
      == (@raids.row(key) is some(raid) and raid.giant_id == giant_id and raid.binds(member))
  }

  @raids.all_with_key(it => it.bound, (member, giant_id)).keys()
}

// Those who can't join another raid on its giant: its raiders while it's underway, and whoever has
// won a piece.
fn Raid.bound_members(self) -> List<Text> {
  claim every member: Text { result.has(member) == @binds(member) }

  winners = @shares.filter(share => share.is_win()).map(share => share.member)
  if @fight.status() == :underway { winners + @fight.raiders() } else { winners }
}

fn Raid.is_won_by(self, member: Str) -> Bool {
  claim result == @is_won_by_spec(member)

  @shares.any(share => share.member == member and share.is_win())
}
