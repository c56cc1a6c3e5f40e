const owls = Guild { name: "Owls", night_hour: 0, founder: "ann", members: ["ann"] }

test "an invitation lets one person in, once" {
  var guild = copy owls
  expect not guild.admit("bo")
  expect guild.invite("bo") and guild.invite("bo") and guild.admit("bo")
  guild.remove("bo")
  expect not guild.admit("bo") and guild == owls
}

test "when the leader goes, so do their invitations, and the longest-serving member leads" {
  var guild = Guild { ..owls, members: ["ann", "bo", "cy"], invited: ["di"] }
  guild.remove("ann")
  expect guild.is_led_by("bo") and not guild.is_led_by("cy") and not guild.admit("di")
}

test "a roster holds 100 people" {
  var guild = copy owls
  for number in 1..100 { expect guild.invite("{number}") }
  expect not guild.invite("one too many") and guild.admit("1")
}
