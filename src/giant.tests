fn with_parts(parts: Parts) -> Giant {
  Giant { name: "Giant", parts, loot: [Treasure { name: "coin", worth: 1 }] }
}

// A column of parts named "0", "1" and so on, which only touches the ground at "0".
fn tower(height: Int) -> Giant {
  with_parts(List.filled_by(height, at => Part {
    name: "{at}",
    health: 1,
    joins: if at == 0 { [] } else { ["{at - 1}"] },
    low: at == 0,
    vital: true,
  }))
}

const foot = Part { name: "foot", health: 1, low: true, vital: true }
const head = Part { name: "head", health: 1, joins: ["foot"] }

test "a joint can be listed by either part, in any order" {
  expect with_parts([foot, head]).flaw() is none
  expect with_parts([head, foot]).flaw() is none
  expect with_parts([Part { ..foot, joins: ["head"] }, Part { ..head, joins: [] }]).flaw() is none
}

test "parts have their own names, and refer only to other parts" {
  expect with_parts([foot, head, head]).flaw() == :repeated_name(2)
  expect with_parts([foot, Part { ..head, joins: ["neck"] }]).flaw() == :unknown_part(1)
  expect with_parts([foot, Part { ..head, guarded_by: ["arm"] }]).flaw() == :unknown_part(1)
  expect with_parts([foot, Part { ..head, guarded_by: ["head"] }]).flaw() == :unknown_part(1)
}

test "just the control characters are kept out of a name" {
  for code in List.filled_by(0x100, at => u32(at)) + [0x200d, 0x2028, 0xfe0f, 0x1f994] {
    letter = Char.of(code) else panic("each of those is a character")
    flaw = Giant { ..tower(1), name: "a{letter}" }.flaw()
    expect (flaw is not none) == (code <= 0x1f or 0x7f <= code <= 0x9f)
  }
}

test "a part with a control character is at fault, even if an earlier part joins it" {
  expect with_parts([Part { ..foot, joins: ["he\nad"] }, Part { ..head, name: "he\nad" }]).flaw()
    == :control_in_part(1)
}

test "a giant is one body, even if each piece of it stands on the ground" {
  expect with_parts([foot, Part { ..foot, name: "other foot" }]).flaw() == :detached(1)
}

test "every part can be reached in one visit" {
  expect tower(6).flaw() is none
  expect tower(7).flaw() == :out_of_reach(6)
  expect with_parts([Part { ..foot, low: false }]).flaw() == :out_of_reach(0)
}

test "a giant has a vital part" {
  expect with_parts([Part { ..foot, vital: false }]).flaw() == :no_vital_part
}

test "the loot has at most 1,000 pieces in all" {
  coins = Treasure { name: "coin", worth: 1, count: 500 }
  expect Giant { ..tower(1), loot: [coins, coins] }.flaw() is none
  expect Giant { ..tower(1), loot: [coins, Treasure { ..coins, count: 501 }] }.flaw()
    == :too_much_loot
}

test "the loot grows to at most 5,000 pieces, with each entry rounded down" {
  // For 100 places, each gem becomes 33 pieces, and 52 coins become 1,733. That's 5,000 in all,
  // where 151 pieces in one entry would become 5,033.
  (gem, coins) =
    (Treasure { name: "gem", worth: 9 }, Treasure { name: "coin", worth: 1, count: 52 })
  design = Giant { ..tower(1), made_for: 3, loot: List.filled(99, gem) + [coins] }
  expect design.flaw() is none
  expect Giant { ..design, loot: [Treasure { ..coins, count: 151 }] }.flaw() == :too_much_grown_loot

  // The design's own limit still applies.
  too_many = Treasure { ..coins, count: 1_000 }
  expect Giant { ..tower(1), made_for: 100, loot: [too_many, gem] }.flaw() == :too_much_loot
}

const sample: [u8] = embed "../giants/hoarfell.json"

test "the sample giant can be published" {
  design = json.decode_strict<Giant>(sample)
  expect design.flaw() is none and design.made_for == 3
  expect design.loot.filter(treasure => treasure.trophy).map(treasure => treasure.name)
    == ["Heartstone"]
}
