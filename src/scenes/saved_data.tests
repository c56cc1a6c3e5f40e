// Data that earlier builds saved still opens, and its raids play on.
import server/scenarios { as_user, day, move_clock, TestClient }
import ../main { with_saved_data }
import ./designs { stamp, stamps, strike }
import ./helpers {
  answer, form_guild, give, guild_of, join_guild, latest_award, marks, pieces_won, raid_by,
  shares_of, size_of, try_raid, visit,
}

// Each of these folders holds what an earlier build really saved, on 7 January 2027.
const data_before_bonds = embed "data_before_bonds/"
const data_before_parties = embed "data_before_parties/"
const data_before_trophies = embed "data_before_trophies/"

// A player whose session is in the saved data.
fn resume(name: Str, token: Str) -> TestClient {
  as_user(name).with_header("authorization", "Bearer {token}")
}

// This data is from before visits bound anyone or names were checked. Ann has won the Imp's Crown
// three times, and her first guild, "a\nb", is raiding a giant whose part is "t\toe". Bo has struck
// the Imp once in each of his two guilds. The scenario is given Ann and Bo, two days later.
fn with_data_before_bonds(scenario: fn(TestClient, TestClient)) {
  with_saved_data(data_before_bonds, "2027-01-09T09:00:00Z", () => {
    ann = resume("ann", "s_c62b6954dc400675ed04b8d833c84965")
    bo = resume("bo", "s_b367d9a501116e690b4979165f3f27ee")
    scenario(ann, bo)
  })
}

// The path of the latest raid by the guild that's at this position in the player's list.
fn latest_raid(player: TestClient, position: Int) -> Text {
  raids = "/guilds/{player.get("/guilds").text_at("items.{position}.id")}/raids"
  "{raids}/{player.get(raids).text_at("items.0.id")}"
}

test "names that were saved with control characters keep them, and still work" with scenarios {
  with_data_before_bonds((ann, bo) => {
    raid = latest_raid(ann, 0)
    expect answer(visit(ann, raid, [strike("t\toe")])) == "201"
    expect ann.put("{guild_of(raid)}/invitations/bo", "").status() == 204
    expect bo.post("{guild_of(raid)}/members", "").text_at("name") == "a\nb"
    expect bo.get(raid_by([bo], bo.get(raid).text_at("giant_id"))).text_at("parts.0.name")
      == "t\toe"
  })
}

test "awards from before there were bonds are kept, and bind their winner" with scenarios {
  with_data_before_bonds((ann, bo) => {
    giant_id = ann.get(latest_raid(ann, 1)).text_at("giant_id")
    expect answer(try_raid(ann, form_guild([ann]), giant_id)) == "409 already_won"
    expect answer(visit(ann, raid_by([ann, bo], giant_id), [stamp])) == "409 bound_elsewhere"
    expect pieces_won(ann) == 3
  })
}

test "visits from before there were bonds bind a player, who may finish each of those raids"
    with scenarios {
  with_data_before_bonds((_, bo) => {
    raids = [latest_raid(bo, 0), latest_raid(bo, 1)]
    third = raid_by([bo], bo.get(raids[0]).text_at("giant_id"))
    expect answer(visit(bo, third, [stamp])) == "409 bound_elsewhere"
    for raid in raids { expect answer(visit(bo, raid, stamps(6))) == "201" }

    // The Imp is braced against bare blows, so that takes another day.
    move_clock(day)
    for raid in raids { expect answer(visit(bo, raid, stamps(6))) == "201" }

    expect pieces_won(bo) == 2
  })
}

// In Ann's guild's raid on the Ogre, Bo has struck once and left a rope. Cy is in no guild.
test "a raid from before there were parties plays as it did" with scenarios {
  with_saved_data(data_before_parties, "2027-01-08T09:00:00Z", () => {
    ann = resume("ann", "s_f7a38edd1cdb067e7372e64be2a25c80")
    cy = resume("cy", "s_026a23bb0973f928878d586f4906af05")

    raid = latest_raid(ann, 0)
    seen = ann.get(raid)
    expect size_of(seen) == "null 301 [1, 3]" and seen.json_at("party") == "null"
    expect seen.int_at("parts.0.health_left") == 201
    expect seen.json_at("standings") == `[{"member":"bo","credit":100}]`
    expect seen.json_at("openings")
      == `[{"number":0,"kind":"rope","part":"toe","by":"bo","expires_at":"2027-01-10T06:25:04.620Z"}]`

    join_guild(ann, guild_of(raid), cy)
    expect give(ann, raid, "cy") == "409 no_party"
    expect answer(try_raid(cy, form_guild([cy]), seen.text_at("giant_id"), party: ["cy"]))
      == "400 bad_party at party"
    expect answer(visit(cy, raid, [stamp, stamp, stamp])) == "201"
    expect ann.get(raid).int_at("shares.0.worth") + ann.get(raid).int_at("shares.1.worth") == 1_030
  })
}

// Ann and Bo are in two guilds, each with a Wyrm of its own. Ann has struck both six times, and Bo
// has felled the first.
test "raids from before there were trophies divide their loot as they did" with scenarios {
  with_saved_data(data_before_trophies, "2027-01-08T09:00:00Z", () => {
    ann = resume("ann", "s_cecdb76be31084b55a38f8c13921db94")
    bo = resume("bo", "s_f80e17dc966740e904b993b8404643a4")

    (fallen, underway) = (latest_raid(ann, 0), latest_raid(ann, 1))
    expect latest_award(ann) == (600, [1, 3, 5, 7]) and latest_award(bo) == (400, [2, 4, 6, 8])
    expect answer(visit(bo, underway, stamps(4))) == "201"
    expect ann.get(underway).json_at("shares") == ann.get(fallen).json_at("shares")
    for raid in [fallen, underway] {
      expect marks(ann.get(raid)) == "false false"
      expect shares_of(ann, raid) == "ann 600: Fang 1, 3 Coins; bo 400: 4 Coins"
    }
  })
}
