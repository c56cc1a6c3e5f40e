import random { Rng }
import ./action { Climb, Leave, Strike }
import ./giant { OpeningKind }
import ./model { Model }

const dawn = Moment.epoch()

// The foot is on the ground, and the arm guards the head.
fn ogre() -> Fight {
  parts = [
    Part { name: "foot", health: 250, low: true },
    Part { name: "chest", health: 9_000, joins: ["foot"], guard: 30 },
    Part { name: "arm", health: 100, joins: ["chest"] },
    Part {
      name: "head",
      health: 300,
      joins: ["chest"],
      vital: true,
      guard: 80,
      guarded_by: ["arm"],
    },
  ]

  Fight(parts, Week(dawn, 0))
}

fn climb(part: Str) -> Action { :climb(Climb { part }) }

fn leave(opening: OpeningKind, part: Str) -> Action { :leave(Leave { part, opening }) }

fn strike(part: Str, using: Kinds = []) -> Action { :strike(Strike { part, using }) }

fn damages(events: [Event]) -> List<Int> {
  events.filter_map(event => if event is :struck(blow) { Int(blow.damage) } else { none })
}

test "a visitor starts on the ground, and crosses one joint with each action" {
  var fight = ogre()
  expect fight.visit("ann", [strike("chest")], dawn) fails Refusal { reason: :out_of_reach, .. }
  expect fight.visit("ann", [climb("foot"), climb("head")], dawn) fails Refusal {
    reason: :out_of_reach,
    action: some(1),
  }

  expect fight.visit("ann", [climb("tail")], dawn) fails Refusal { reason: :no_such_part, .. }
  expect damages(fight.visit("ann", [strike("foot"), strike("chest"), strike("head")], dawn))
    == [100, 70, 20]
}

test "a blow does no more than break its part, which can then only be climbed" {
  var fight = ogre()
  expect damages(fight.visit("ann", List.filled(3, strike("foot")), dawn)) == [100, 100, 50]
  expect fight.credit_of("ann") == 250
  expect fight.visit("bo", [strike("foot")], dawn) fails Refusal { reason: :part_broken, .. }
  expect damages(fight.visit("bo", [climb("foot"), strike("chest")], dawn)) == [70]
}

test "a part that has grown breaks at its grown health, and guards until then" {
  var fight = Fight(ogre().limbs.map(limb => limb.part), Week(dawn, 0), Scale(2, 3))
  blows = [strike("arm"), climb("chest"), strike("head")]
  expect damages(fight.visit("ann", [climb("foot"), climb("chest")] + blows, dawn)) == [100, 20]
  expect damages(fight.visit("bo", [climb("foot"), climb("chest")] + blows, dawn)) == [50, 100]
}

test "a member gets one visit a day, and a refusal doesn't use it up" {
  var fight = ogre()
  expect fight.visit("ann", [strike("foot"), strike("head")], dawn) fails Refusal { .. }
  expect fight == ogre()
  _ = fight.visit("ann", [climb("foot")], dawn)
  expect fight.visit("ann", [climb("foot")], dawn + 24h - 1ms) fails Refusal {
    reason: :already_visited,
    action: none,
  }

  _ = fight.visit("ann", [climb("foot")], dawn + 24h)
  expect fight.visit("ann", [climb("foot")], dawn) fails Refusal { reason: :already_visited, .. }
  expect fight.visit("ann", [climb("foot")], dawn + 168h) fails Refusal { reason: :raid_over, .. }
}

test "breaking the arm bares the head, and breaking the head fells the giant" {
  var fight = ogre()
  _ = fight.visit("ann", [climb("foot"), climb("chest"), strike("arm")], dawn)
  events = fight.visit("bo", [climb("foot"), climb("chest")] + List.filled(4, strike("head")), dawn)
  expect damages(events) == [100, 100, 100] and fight.status() == :fallen
  expect fight.visit("cy", [climb("foot")], dawn) fails Refusal { reason: :raid_over, .. }
  fight.advance(dawn + 1_000h)
  expect fight.status() == :fallen and fight.week.day() == 1
}

test "a raid holds 500 raiders, who can all come back" {
  var fight = ogre()
  for number in 0..500 { _ = fight.visit("{number}", [climb("foot")], dawn) }
  expect fight.visit("late", [climb("foot")], dawn) fails Refusal { reason: :raid_full, .. }
  _ = fight.visit("499", [climb("foot")], dawn + 24h)
}

test "openings go when they expire, or when their part breaks" {
  var fight = ogre()
  _ = fight.visit("ann", [leave(:rope, "foot"), leave(:frost, "chest"), leave(:crack, "arm")], dawn)
  _ = fight.visit("bo", List.filled(3, strike("foot")), dawn + 12h)
  expect fight.board.open.map(opening => opening.kind) == [:crack]
  expect fight.visit("cy", [leave(:rope, "foot")], dawn) fails Refusal { reason: :part_broken, .. }
}

test "a rope takes a later visitor straight to its part, and they go on from there" {
  var fight = ogre()
  _ = fight.visit("ann", [climb("foot"), leave(:rope, "chest")], dawn)
  expect damages(fight.visit("bo", [strike("chest", [:rope]), strike("arm")], dawn)) == [196, 100]
  expect fight.credit_of("ann") == 84 and fight.credit_of("bo") == 212
  expect fight.visit("cy", [strike("chest", [:rope])], dawn) fails Refusal {
    reason: :no_opening,
    ..,
  }
}

test "an opening is no use to its maker, and a refused visit doesn't use it up" {
  var fight = ogre()
  cracked = strike("chest", [:crack])
  _ = fight.visit("ann", [climb("foot"), leave(:crack, "chest")], dawn)
  expect fight.visit("ann", [climb("foot"), cracked], dawn + 24h) fails Refusal {
    reason: :no_opening,
    ..,
  }

  expect fight.visit("bo", [climb("foot"), cracked, cracked], dawn) fails Refusal {
    reason: :no_opening,
    action: some(2),
  }

  expect damages(fight.visit("bo", [climb("foot"), cracked], dawn)) == [280]
}

// ## Against the model

fn random_parts(edit rng: Rng) -> List<Part> {
  var parts = [
    Part { name: "foot", health: 1, low: true },
    Part { name: "chest", health: 1, joins: ["foot"], vital: rng.below(2) == 0 },
    Part { name: "head", health: 1, joins: ["chest"], vital: true, guarded_by: ["foot"] },
  ]

  for edit part in parts {
    part.health = 1 + rng.below(4_000)
    part.guard = rng.below(91)
    part.weak_to = random_kinds(edit rng)
  }

  parts
}

fn random_kinds(edit rng: Rng) -> List<OpeningKind> {
  var kinds = List<OpeningKind>()
  for kind in OpeningKind.all {
    if rng.below(2) == 0 { kinds.insert(rng.below(kinds.size + 1), kind) }
  }

  kinds
}

fn random_action(edit rng: Rng) -> Action {
  part = ["foot", "chest", "head"][rng.below(3)]
  match rng.below(10) {
    0 => climb(part)
    1..=2 => leave(OpeningKind.all[rng.below(3)], part)
    else => strike(part, random_kinds(edit rng))
  }
}

test "a week of random visits goes as it does in the model" (seed: u64) {
  var rng = random.new(seed), hour = 0
  parts = random_parts(edit rng)
  members = ["ann", "bo", "cy", "di"]
  made_for = 1 + rng.below(6)  // The giant grows if that's under 4.
  var fight = Fight(parts, Week(dawn, 0), Scale(made_for, members.size))
  var model = Model(parts, members.size, made_for)
  while hour <= 170 {
    member = members[rng.below(members.size)]

    // Most random actions aren't allowed, so only a few of those are kept.
    var actions = List<Action>()
    while actions.size < 6 {
      longer = actions + [random_action(edit rng)]
      if model.after(member, longer, hour) is not none or rng.below(40) == 0 { actions = longer }
    }

    if model.after(member, actions, hour) is some(next) {
      expect fight.visit(member, actions, dawn + 1h * hour) succeeds
      model = next
    } else {
      expect fight.visit(member, actions, dawn + 1h * hour) fails Refusal { .. }
    }

    expect fight.limbs.all(limb => limb.damage == model.damage_to(limb.part.name))
    expect members.all(each => fight.credit_of(each) == model.credit_of(each))
    expect fight.has_fallen() == model.has_fallen()
    hour += rng.below(7)
  }
}
