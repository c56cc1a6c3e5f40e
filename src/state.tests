// These tests break each rule in `State.rules` on purpose. The routes never do, so nothing else
// would notice if a rule were weakened or removed.
import ./action { Action, Leave, Strike }
import ./giant { Part }

// Returns the first rule that the edit breaks when `user_id` makes it, or "" if it breaks none.
fn broken_rule(before: State, user_id: Str, make_edit: fn(edit State), role: Int = 0) -> Text {
  var after = copy before, tx = saved_state.fake_tx(user_id, Moment.epoch(), role: role)
  make_edit(edit after)
  saved_state.run_rules(before, after, edit tx)
  if tx.broken_rule is some(rule) { "{rule.text()}" } else { "" }
}

const stump = Giant {
  name: "Stump",
  parts: [Part { name: "trunk", health: 100, low: true, vital: true }],
  loot: [Treasure { name: "acorn", worth: 1, count: 2 }],
}

test "only a designer publishes a giant" {
  expect broken_rule(State {}, "dee", state => state.giants.put("g", stump), designer_role) == ""
  expect broken_rule(State {}, "ann", state => state.giants.put("g", stump))
    == "only a designer publishes a giant"
}

test "a published giant never changes" {
  var before = State {}
  before.giants.put("g", stump)
  expect broken_rule(before, "dee", state => state.giants.remove("g"), operator_role)
    == "a published giant never changes"
}

test "a giant has at most one trophy" {
  prize = Treasure { name: "burl", worth: 1, count: 2, trophy: true }
  for (count, rule) in [(1, ""), (2, "a giant has at most one trophy")] {
    design = Giant { ..stump, loot: List.filled(count, prize) }
    expect broken_rule(State {}, "dee", state => state.giants.put("g", design), designer_role)
      == rule
  }
}

// Ann leads the guild "owls", Bo is a member, and Cy is invited.
fn with_guild() -> State {
  var state = State {}
  state.giants.put("g", stump)
  state.guilds.put("owls", Guild {
    name: "Owls",
    night_hour: 0,
    founder: "ann",
    members: ["ann", "bo"],
    invited: ["cy"],
  })

  state
}

test "a new name has no control characters" {
  rule = "a new name has no control characters"
  design = each(
    Giant { ..stump, name: "a\nb" },
    Giant { ..stump, parts: [Part { ..stump.parts[0], name: "a\nb" }] },
    Giant { ..stump, loot: [Treasure { name: "a\nb", worth: 1 }] },
  )

  expect broken_rule(State {}, "dee", state => state.giants.put("g", design), designer_role) == rule
  guild = Guild { name: "a\nb", night_hour: 0, founder: "ann", members: ["ann"] }
  expect broken_rule(State {}, "ann", state => state.guilds.put("new", guild)) == rule
}

test "only someone on a guild's roster changes it" {
  expect broken_rule(with_guild(), "eve", state => state.guilds.remove("owls"))
    == "only someone on a guild's roster changes it"
}

test "a guild is never removed" {
  expect broken_rule(with_guild(), "ann", state => state.guilds.remove("owls"))
    == "a guild is never removed"
}

fn add_member(edit state: State, id: Str) {
  _ = state.guilds.update("owls", guild => guild.members.push(id))
}

test "people join a guild themselves, and by invitation" {
  expect broken_rule(with_guild(), "cy", state => add_member(edit state, "cy")) == ""
  expect broken_rule(with_guild(), "ann", state => add_member(edit state, "cy"))
    == "people join a guild themselves, and by invitation"
}

test "only a member renames a guild or removes a member" {
  for (user_id, rule) in [
    ("ann", ""),
    ("cy", "only a member renames a guild or removes a member"),
  ] {
    expect broken_rule(with_guild(), user_id, state => {
      _ = state.guilds.update("owls", guild => guild.remove("bo"))
    }) == rule

    expect broken_rule(with_guild(), user_id, state => {
      _ = state.guilds.update("owls", guild => guild.name = "Larks")
    }) == rule
  }
}

test "one account founds at most 100 guilds" {
  var state = State {}, tx = saved_state.fake_tx("ann", Moment.epoch())
  for _ in 0..100 { _ = state.found_guild(edit tx, "Owls", 0) }
  expect state.found_guild(edit tx, "Owls", 0) fails error.Error { status: 409, .. }
}

test "a deleted account's invitations give up their places on the roster" {
  var state = with_guild(), tx = saved_state.fake_tx("cy", Moment.epoch())
  expect state.clear_invitations(edit tx, "cy")
  expect state.guilds.get("owls") is some(guild) and guild.invited.is_empty()
  expect not state.clear_invitations(edit tx, "cy")
}

const raid_key: (Text, Text) = ("owls", "r")

fn add_raid(edit state: State) {
  fight = Fight(stump.parts, Week(Moment.epoch(), 0))
  raid = Raid { giant_id: "g", giant_name: stump.name, started_at: Moment.epoch(), fight }
  state.raids.put(raid_key, raid)
}

test "only a guild's members touch its raids" {
  expect broken_rule(with_guild(), "ann", state => add_raid(edit state)) == ""
  expect broken_rule(with_guild(), "cy", state => add_raid(edit state))
    == "only a guild's members touch its raids"
}

fn set_party(edit state: State, members: List<Text>) {
  state.parties.put(raid_key, Party { members })
}

test "only a guild's members touch its parties" {
  var before = with_guild()
  add_raid(edit before)
  set_party(edit before, [])
  expect broken_rule(before, "ann", state => set_party(edit state, ["bo"])) == ""
  expect broken_rule(before, "cy", state => set_party(edit state, ["bo"]))
    == "only a guild's members touch its raids"
}

fn add_visit(edit state: State, member: Str) {
  state.visits.put(("owls", "r", "v"), Visit { member, day: 1, at: Moment.epoch(), events: [] })
}

test "a visit is recorded under its visitor, for good" {
  rule = "a visit is recorded under its visitor, for good"
  var before = with_guild()
  expect broken_rule(before, "ann", state => add_visit(edit state, "ann")) == ""
  expect broken_rule(before, "ann", state => add_visit(edit state, "bo")) == rule
  add_visit(edit before, "bo")
  expect broken_rule(before, "ann", state => add_visit(edit state, "ann")) == rule
}

test "a raid is never removed or put back" {
  rule = "a raid is never removed or put back"
  var before = with_guild()
  add_raid(edit before)
  var raid = before.raids.get(raid_key) else panic("it was just added")
  expect broken_rule(before, "ann", state => state.raids.remove(raid_key)) == rule

  // A visit in the same instant, a night, and the same member's next visit.
  rope = Action.leave(Leave { part: "trunk", opening: :rope })
  for (hours, visits) in [(0, true), (24, false), (24, true)] {
    (earlier, now) = (copy raid, Moment.epoch() + 1h * hours)
    if visits { _ = raid.fight.visit("bo", [rope], now) } else { raid.fight.advance(now) }
    expect broken_rule(before, "ann", state => state.raids.put(raid_key, raid)) == ""
    before.raids.put(raid_key, raid)
    expect broken_rule(before, "ann", state => state.raids.put(raid_key, earlier)) == rule
  }
}

// Gives Ann the pieces with these numbers, after she has felled the giant or without that.
fn award(edit state: State, numbers: [Size], fells: Bool = true) {
  add_raid(edit state)
  var raid = state.raids.get(raid_key) else panic("it was just added")
  if fells {
    _ = raid.fight.visit("ann", [Action.strike(Strike { part: "trunk" })], Moment.epoch()) catch _ {
      panic("the blow is allowed")
    }
  }

  pieces = numbers.map(number => Piece { number, name: "acorn", worth: 1 })
  raid.shares = [Share { member: "ann", credit: 100, pieces }]
  state.raids.put(raid_key, raid)
}

test "each piece of loot is awarded once, when the giant falls" {
  rule = "each piece of loot is awarded once, when the giant falls"
  expect broken_rule(with_guild(), "ann", state => award(edit state, [2, 1])) == ""
  expect broken_rule(with_guild(), "ann", state => award(edit state, [1])) == rule
  expect broken_rule(with_guild(), "ann", state => award(edit state, [1, 1])) == rule
  expect broken_rule(with_guild(), "ann", state => award(edit state, [1, 2], fells: false)) == rule
}

test "the loot that's awarded is the grown loot" {
  for (count, rule) in [(3, ""), (2, "each piece of loot is awarded once, when the giant falls")] {
    expect broken_rule(with_guild(), "ann", state => {
      award(edit state, List.filled_by(count, at => at + 1))
      _ = state.raids.update(raid_key, raid => raid.scale = Scale(4, 7))
    }) == rule
  }
}

const first_acorn = Piece { number: 1, name: "acorn", worth: 1 }
const second_acorn = Piece { number: 2, name: "acorn", worth: 1 }

// Ann fells the giant by Bo's rope, which earns her 58 and him 42. Then these shares are saved.
fn share_out(edit state: State, shares: [(Str, Size, List<Piece>)]) {
  add_raid(edit state)
  var raid = state.raids.get(raid_key) else panic("it was just added")
  (rope, swing) =
    (Leave { part: "trunk", opening: :rope }, Strike { part: "trunk", using: [:rope] })
  {
    _ = raid.fight.visit("bo", [Action.leave(rope)], Moment.epoch())
    _ = raid.fight.visit("ann", [Action.strike(swing)], Moment.epoch())
  } catch _ {
    panic("both visits are allowed")
  }

  raid.shares = shares.map(((member, credit, pieces)) => Share { member, credit, pieces })
  state.raids.put(raid_key, raid)
}

fn rule_broken_by(shares: [(Str, Size, List<Piece>)]) -> Text {
  broken_rule(with_guild(), "ann", state => share_out(edit state, shares))
}

test "an awarded piece has the name and worth that its designer gave it" {
  forged = each(Piece { ..first_acorn, name: "crown" }, Piece { ..first_acorn, worth: 2 })
  expect rule_broken_by([("ann", 58, [forged]), ("bo", 42, [second_acorn])])
    == "each piece of loot is awarded once, when the giant falls"
}

test "the first piece of a marked entry is awarded as the trophy, and no other is" {
  (is_marked, first, second) = (each(false, true), each(false, true), each(false, true))
  var before = with_guild()
  before.giants.put("g", Giant { ..stump, loot: [Treasure { ..stump.loot[0], trophy: is_marked }] })
  broken = broken_rule(before, "ann", state => share_out(edit state, [
    ("ann", 58, [Piece { ..first_acorn, trophy: first }]),
    ("bo", 42, [Piece { ..second_acorn, trophy: second }]),
  ]))

  is_right = first == is_marked and not second
  expect broken
    == if is_right { "" } else { "each piece of loot is awarded once, when the giant falls" }
}

test "shares follow the raid's credit" {
  rule = "shares follow the raid's credit"
  both: List<Piece> = [first_acorn, second_acorn]
  expect rule_broken_by([("ann", 58, [first_acorn]), ("bo", 42, [second_acorn])]) == ""
  expect rule_broken_by([("ann", 58, both), ("bo", 42, [])]) == ""
  expect rule_broken_by([("ann", 58, []), ("bo", 42, both)]) == rule
  expect rule_broken_by([("ann", 42, []), ("bo", 58, both)]) == rule
  expect rule_broken_by([("ann", 58, both)]) == rule
  expect rule_broken_by([("ann", 58, both), ("eve", 42, [])]) == rule
  expect rule_broken_by([("ann", 58, both), ("bo", 42, []), ("bo", 42, [])]) == rule
}

test "a raid is final once its loot is awarded" {
  rule = "a raid is final once its loot is awarded"
  var before = with_guild()
  award(edit before, [1, 2])
  expect broken_rule(before, "ann", state => award(edit state, [2, 1])) == rule
  expect broken_rule(before, "ann", state => state.raids.remove(raid_key)) == rule
}

test "a raid's full health and loot never change" {
  var before = with_guild()
  add_raid(edit before)
  before.giants.put("twin", stump)
  var raid = before.raids.get(raid_key) else panic("it was just added")
  match each(0..3) {
    0 => raid.scale = Scale(1, 2)
    1 => raid.fight = Fight(stump.parts, raid.fight.week, Scale(1, 2))
    else => raid.giant_id = "twin"
  }

  expect broken_rule(before, "ann", state => state.raids.put(raid_key, raid))
    == "a raid's full health and loot never change"
}

// The raid has one place, which is Bo's.
fn with_party() -> State {
  var state = with_guild()
  add_raid(edit state)
  set_party(edit state, ["bo"])
  state
}

test "a party begins with its raid, and is never removed" {
  rule = "a party begins with its raid, and is never removed"
  expect broken_rule(with_guild(), "ann", state => state = with_party()) == ""
  expect broken_rule(with_party(), "ann", state => state.parties.remove(raid_key)) == rule

  var before = with_guild()
  add_raid(edit before)
  expect broken_rule(before, "ann", state => set_party(edit state, [])) == rule
}

test "a party is final once its raid is over" {
  var before = with_party()
  if each(true, false) {
    award(edit before, [1, 2])
  } else {
    _ = before.raids.update(raid_key, raid => raid.fight.advance(Moment.epoch() + 168h))
  }

  expect broken_rule(before, "ann", state => set_party(edit state, ["ann"]))
    == "a party is final once its raid is over"
}

fn leave_rope(edit state: State, member: Str) {
  rope = Action.leave(Leave { part: "trunk", opening: :rope })
  _ = state.raids.update(raid_key, raid => {
    _ = raid.fight.visit(member, [rope], Moment.epoch()) catch _ { panic("the visit is allowed") }
  })
}

test "a party fits its places, and has everyone who has visited" {
  rule = "a party fits its places, and has everyone who has visited"
  var before = with_party()
  expect broken_rule(before, "ann", state => set_party(edit state, ["ann"])) == ""
  expect broken_rule(before, "ann", state => set_party(edit state, ["bo", "ann"])) == rule
  expect broken_rule(before, "bo", state => leave_rope(edit state, "bo")) == ""
  expect broken_rule(before, "ann", state => leave_rope(edit state, "ann")) == rule
  leave_rope(edit before, "bo")
  expect broken_rule(before, "ann", state => set_party(edit state, ["ann"])) == rule
}
