// How a deleted account's invitations are cleared, however many it has.
import tasks
import server/scenarios { kill, power_loss, set_disk_fault, start, stored_rows, TestClient, wait }
import ../main { with_small_changes }
import ./helpers { all_listed, answer, delete_account, form_guild, sign_up, try_log_in }

// Strangers found this many guilds, each of which invites all of these players.
fn invite_to_many(players: [TestClient], guilds: Int) {
  for first in 0..guilds by 100 {
    stranger = sign_up("stranger{first}")
    for _ in first..min(first + 100, guilds) {
      guild = form_guild([stranger])
      for player in players {
        expect stranger.put("{guild}/invitations/{player.name}", "").status() == 204
      }
    }
  }
}

test "a deleted account frees its place in a full guild, however many others have invited it"
    with scenarios {
  with_small_changes(() => {
    (vic, _) = (sign_up("vic"), sign_up("bo"))
    invite_to_many([vic], 800)
    people = List.filled_by(99, at => sign_up("member{at}"))
    (ann, guild) = (people[0], form_guild(people))
    expect ann.put("{guild}/invitations/vic", "").status() == 204
    expect answer(ann.put("{guild}/invitations/bo", "")) == "409 guild_full"

    expect delete_account(vic).status() == 204
    wait(60s)
    expect answer(ann.put("{guild}/invitations/bo", "")) == "204"
  })
}

// No reply shows a deleted account's invitation, so this looks in the store.
fn rosters_with(id: Str) -> Int { stored_rows("guilds").count(row => row.value.contains(id)) }

type GuildCount = Int where 0 <= it <= 200
type Leavers = Int where 1 <= it <= 3
type Mishap = nothing | killed | power_lost | disk_full

test "whatever happens meanwhile, deleted accounts' invitations all go, and nobody else's do" (
  guilds: GuildCount,
  leavers: Leavers,
  mishap: Mishap,
) with scenarios {
  set_time_limit(120s)
  with_small_changes(() => {
    (bo, going) = (sign_up("bo"), List.filled_by(leavers, at => sign_up("vic{at}")))
    invite_to_many(going + [bo], guilds)
    ids = going.map(player => try_log_in(player.name).text_at("id"))
    expect ids.all(id => rosters_with(id) == guilds)

    // A slow disk keeps the work from being over by the time of the mishap.
    set_disk_fault(:slow(100ms))
    expect tasks.map_index(leavers, at => delete_account(going[at]).status())
      == List.filled(leavers, 204)
    match mishap {
      :nothing => {}
      :killed | :power_lost => {
        if mishap is :killed { kill() } else { power_loss() }
        start([])
      }
      :disk_full => {
        set_disk_fault(:full, optional: true)
        wait(10s)
      }
    }

    set_disk_fault(:ok)
    wait(2m)
    expect ids.all(id => rosters_with(id) == 0)
    expect all_listed(bo, "&joined=false", 200).size == guilds
  })
}
