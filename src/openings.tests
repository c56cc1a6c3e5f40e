const dawn = Moment.epoch()

test "frost lasts 12 hours, a crack 36 and a rope 72" {
  (kind, lasts) = each((OpeningKind.frost, 12h), (OpeningKind.crack, 36h), (OpeningKind.rope, 72h))
  var board = Board {}
  _ = board.leave(kind, "leg", "ann", dawn)
  board.expire(dawn + lasts - 1ms)
  expect board.open.size == 1
  board.expire(dawn + lasts)
  expect board.open.is_empty()
}

test "a giant holds 1,000 openings at a time" {
  var board = Board {}
  for _ in 0..1_000 { expect board.leave(:frost, "leg", "ann", dawn) is not none }
  expect board.leave(:rope, "leg", "ann", dawn) is none
  board.expire(dawn + 12h)
  expect board.leave(:rope, "leg", "ann", dawn + 12h) is some(Opening { number: 1_000, .. })
}

test "the oldest opening that someone else left is used first, and only once" {
  var board = Board {}
  for maker in ["ann", "bo", "cy"] { _ = board.leave(:crack, "leg", maker, dawn) }
  expect board.use(:rope, "leg", "ann", dawn) is none
  expect board.use(:crack, "arm", "ann", dawn) is none
  expect board.use(:crack, "leg", "ann", dawn + 36h) is none
  expect board.use(:crack, "leg", "ann", dawn)?.maker == "bo"
  expect board.use(:crack, "leg", "ann", dawn)?.maker == "cy"
  expect board.use(:crack, "leg", "ann", dawn) is none
}
