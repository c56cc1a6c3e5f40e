const midnight = Moment.epoch()

test "the first night is the first at the guild's hour that's a whole day away" {
  expect Week(midnight + 4h, 4).next_night == midnight + 28h
  expect Week(midnight + 4h + 1ms, 4).next_night == midnight + 52h
  expect Week(midnight + 3h, 4).next_night == midnight + 28h
}

test "a day ends exactly at nightfall, and the week at the seventh" {
  var week = Week(midnight, 0)
  week.advance(midnight + 24h - 1ms)
  expect week.day() == 1
  week.advance(midnight + 24h)
  expect week.day() == 2 and week.last_night() == midnight + 168h
  week.advance(midnight + 168h - 1ms)
  expect week.day() == 7 and not week.is_over()
  week.advance(midnight + 168h)
  expect week.is_over()
  week.advance(midnight + 24h * 1_000_000)
  expect week.nights.size == 7 and week.day() == 7 and week.last_night() == midnight + 168h
}

test "setting the clock back undoes no night" {
  var week = Week(midnight, 0)
  week.advance(midnight + 30h)
  week.advance(midnight + 1h)
  expect week.day() == 2 and week.now == midnight + 30h
}

test "the giant braces against the day before alone, and stays braced through a quiet day" {
  var week = Week(midnight, 0)
  for _ in 0..3 { week.note_blow([:rope]) }
  expect week.braced_against() is none and week.brace_tonight() == :rope
  week.advance(midnight + 72h)
  expect week.braced_against() == :rope and week.nights.map(night => night.blows.rope) == [3, 0, 0]
  week.note_blow([])
  expect week.braced_against() == :rope
  week.advance(midnight + 96h)
  expect week.braced_against() == :bare
}
