// What each player has won.
part of state

pub data Award is Json {
  raid_id: Text,
  guild: Text,
  giant: Text,
  fell_at: Moment,
  credit: Int,
  pieces: List<Piece>,
}

// The caller's own shares, newest first, even from guilds that they've left.
pub fn State.awards_to(self, caller: SignedIn<Text>, wanted: Wanted) -> Page<Award> {
  rows = @raids.all_by(it => it.winner).under(caller.id).reversed()
  page = rows.page(wanted.from, wanted.limit, (key, raid) => @award(caller.id, key, raid))
  Page { items: page.items, next: page.next }
}

fn State.award(self, member: Str, key: (Text, Text), raid: Raid) -> Award {
  claim any share in raid.shares {
    share.member == member and share.credit == result.credit and share.pieces == result.pieces
  }

  (guild_id, raid_id) = key
  share = raid.shares.first_where(each => each.member == member)
    else panic("the index lists only those with a share")
  Award {
    raid_id,
    guild: @guilds.get(guild_id)?.name else panic("a guild is never removed"),
    giant: raid.giant_name,
    fell_at: raid.fight.week.now,
    credit: share.credit,
    pieces: share.pieces,
  }
}
