// The giants that the scenes publish, and the actions that they send.
import json { Json }

// What a designer sends. These aren't the server's own types, so that a test can send what it
// refuses, and will notice if a field is renamed. A field that's none is left out.
pub data Design is Json {
  name: Text,
  made_for: Int? = none,
  parts: List<PartDesign>,
  loot: List<LootDesign>,
}

pub data PartDesign {
  name: Text,
  health: Int,
  low: Bool? = none,
  vital: Bool? = none,
  joins: List<Text>? = none,
  guard: Int? = none,
  guarded_by: List<Text>? = none,
  weak_to: List<Text>? = none,
}

pub data LootDesign { name: Text, worth: Int, count: Int? = none, trophy: Bool? = none }

// A part that can be struck from the ground, and has to be broken.
pub fn vital_part(name: Str, health: Int) -> PartDesign {
  PartDesign { name, health, low: true, vital: true }
}

pub fn coins(count: Int, worth: Int = 100) -> LootDesign {
  LootDesign { name: "Coin", worth, count }
}

pub const crown = LootDesign { name: "Crown", worth: 1_000 }
pub const fang = LootDesign { name: "Fang", worth: 300, trophy: true }
pub const plain_fang = LootDesign { name: "Fang", worth: 300 }

// ## Giants with a leg

// It outlasts any test's blows.
pub const troll = Design {
  name: "Troll",
  parts: [
    PartDesign { name: "leg", health: 5_000, low: true },
    PartDesign {
      name: "head",
      health: 1_000,
      vital: true,
      joins: ["leg"],
      guard: 50,
      guarded_by: ["leg"],
      weak_to: ["rope"],
    },
  ],
  loot: [LootDesign { name: "club", worth: 60 }, LootDesign { name: "coin", worth: 10, count: 4 }],
}

// One cracked kick and two bare ones fell it.
pub const imp = Design {
  name: "Imp",
  parts: [vital_part("leg", 600)],
  loot: [LootDesign { name: "horn", worth: 30 }, LootDesign { name: "coin", worth: 10, count: 3 }],
}

// ## Giants with a toe

// Three stamps fell it.
pub const crowned_imp = Design { name: "Imp", parts: [vital_part("toe", 300)], loot: [crown] }

// It grows to fit its party.
pub const ogre = Design {
  name: "Ogre",
  made_for: 2,
  parts: [vital_part("toe", 301)],
  loot: [crown, coins(3, worth: 10)],
}

pub fn wyrm(loot: [LootDesign] = [fang, coins(7)], health: Int = 1_000) -> Design {
  Design { name: "Wyrm", parts: [vital_part("toe", health)], loot }
}

// ## Actions

pub fn strike(part: Str, using: [Str] = []) -> Text {
  var action = json.object().put("do", "strike").put("part", part)
  if not using.is_empty() { action = action.put("using", using) }
  action.finish()
}

pub fn leave(opening: Str, part: Str) -> Text {
  json.object().put("do", "leave").put("opening", opening).put("part", part).finish()
}

pub const climb = `{"do":"climb","part":"leg"}`
pub const kick = `{"do":"strike","part":"leg"}`
pub const cracked_kick = `{"do":"strike","part":"leg","using":["crack"]}`

pub const step_up = `{"do":"climb","part":"toe"}`
pub const stamp = `{"do":"strike","part":"toe"}`

pub fn kicks(count: Int) -> List<Str> { List.filled(count, kick) }

pub fn stamps(count: Int) -> List<Str> { List.filled(count, stamp) }
