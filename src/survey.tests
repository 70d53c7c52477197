import ./streams { gon, metres, pole, reference, shot, station, surveyed }

// Gives 0 for a shot that has none.
fn Survey.reference_lines(self) -> List<Int> { @shots.map(s => s.settings.reference?.line else 0) }
fn Survey.pole_lines(self) -> List<Int> { @shots.map(s => s.settings.pole?.line else 0) }

test "a pole height holds from its message on, even across a move" {
  job = surveyed([
    shot("1"),
    pole(2),
    shot("2"),
    "{shot("3")} {metres(87, 3)}",
    station(0, 0),
    shot("4"),
  ])
  expect job.pole_lines() == [0, 2, 4, 4]
}

test "a change of units doesn't rescale what was already set" {
  job = surveyed([
    "41NNNN+UNITS 42....+M 43....+GON",
    "41NNNN+POLE 87....+00002000",
    "41NNNN+UNITS 42....+FT 43....+DEG",
    "11NNNN+1 21....+00000000 22....+09000000 31....+00100000",
  ])
  expect job.shots[0].settings.pole?.value == 2
  expect job.shots[0].reading.distance == 30.48
}

test "shots after a move wait for a new direction" {
  moved: List<Text> = [station(0, 0), reference(0), shot("1"), station(0, 0), shot("2")]
  expect surveyed(moved).reference_lines() == [2, 0]
  expect surveyed(moved + [reference(0), shot("3")]).reference_lines() == [2, 6, 6]
}

test "a direction doesn't reach back to an earlier station" {
  job = surveyed([shot("1"), station(0, 0), shot("2"), station(5, 5), shot("3"), reference(0)])
  expect job.reference_lines() == [0, 0, 6]
}

test "a second direction at a station is for the later shots" {
  job = surveyed([station(0, 0), shot("1"), reference(0), shot("2"), reference(100), shot("3")])
  expect job.reference_lines() == [3, 3, 5]
}

test "a reference has to give a direction" {
  expect surveyed([reference(0)]) fails Refusal.no_station
  expect surveyed([
    station(3, 4),
    "41NNNN+REF {gon(21, 0)} {metres(81, 3)} {metres(82, 4)}",
  ]) fails Refusal.mark_at_station
}

test "blank lines and comments count as lines, and say nothing" {
  expect surveyed(["", "# día 2", shot("1")]).shots.map(s => s.source.line) == [3]
}
