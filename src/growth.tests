// The places, health and counts of a giant whose loot is one crown and three coins.
fn grown(health: Health, made_for: Places, party_size: Size) -> Text {
  scale = Scale(made_for, party_size)
  hoard = [Treasure { name: "crown", worth: 9 }, Treasure { name: "coin", worth: 1, count: 3 }]
  "{scale.places} {scale.health(health)} {scale.loot(hoard).map(lot => lot.count)}"
}

test grown {
  301, 2, 0         => "2 301 [1, 3]"
  301, 2, 2         => "2 301 [1, 3]"
  301, 2, 3         => "3 452 [1, 4]"
  301, 2, 4         => "4 602 [2, 6]"
  301, 2, 5         => "5 753 [2, 7]"
  1, 99, 100        => "100 2 [1, 3]"
  1_000_000, 1, 100 => "100 100000000 [100, 300]"
}
