// Returns the damage, the striker's credit, and then each helper's.
fn outcome(target: Target, kinds: [OpeningKind]) -> List<Int> {
  used =
    kinds.map(kind => Opening { number: 0, kind, part: "", maker: "", expires_at: Moment.epoch() })
  blow = land(target, used)
  var numbers: List<Int> = [blow.damage, blow.own_credit]
  for help in blow.helps { numbers.push(help.credit) }
  numbers
}

const bare = Target { part: "leg", health_left: 10_000, guard: 0 }

test "a helper gets two thirds of what their opening adds" {
  expect outcome(bare, []) == [100, 100]
  expect outcome(bare, [:rope]) == [280, 160, 120]
  expect outcome(bare, [:frost]) == [250, 150, 100]
  expect outcome(bare, [:crack]) == [400, 200, 200]
  expect outcome(bare, [:rope, :frost, :crack]) == [730, 310, 120, 100, 200]
}

test "a weak point doubles its own kind of opening" {
  expect outcome(Target { ..bare, weak_to: [:crack] }, [:rope, :crack]) == [880, 360, 120, 400]
}

test "frost undoes a guard, and its maker is credited for that" {
  guarded = Target { ..bare, guard: 50 }
  expect outcome(guarded, [:crack]) == [200, 100, 100]
  expect outcome(guarded, [:crack, :frost]) == [550, 217, 100, 233]
}

test "a finishing blow shares only the damage that was left to do" {
  expect outcome(Target { ..bare, health_left: 41 }, [:crack]) == [41, 21, 20]
  expect outcome(Target { ..bare, health_left: 1 }, [:rope, :frost, :crack]) == [1, 1, 0, 0, 0]
}

test "a brace leaves a quarter of one tactic, and all of the others" {
  expect outcome(Target { ..bare, braced_against: :crack }, [:crack, :rope]) == [355, 185, 50, 120]
  expect outcome(Target { ..bare, braced_against: :bare }, []) == [25, 25]
  expect outcome(Target { ..bare, braced_against: :bare }, [:crack]) == [400, 200, 200]
  expect outcome(Target { ..bare, braced_against: :bare, guard: 90 }, []) == [3, 3]
  expect outcome(Target { ..bare, braced_against: :frost, guard: 80 }, [:frost]) == [77, 39, 38]
}
