test "a blow counts for each kind of opening that it used, or else as bare" {
  var tally = Tally {}
  tally.add_blow([:rope, :crack])
  tally.add_blow([:frost, :rope])
  tally.add_blow([])
  expect tally == Tally { crack: 1, rope: 2, frost: 1, bare: 1 } and tally.commonest() == :rope
}

test "a tie goes to cracks, then ropes, then frost" {
  expect Tally { crack: 2, rope: 2, frost: 2, bare: 2 }.commonest() == :crack
  expect Tally { crack: 1, rope: 2, frost: 2, bare: 2 }.commonest() == :rope
  expect Tally { frost: 2, bare: 2 }.commonest() == :frost
}
