import ../days { LengthUnit }
import ../streams { gon, metres, pole, reference, shot, station, surveyed }

test "a pole height holds from its message on, even across a move" {
  survey = surveyed([
    shot("1"),
    pole(2),
    shot("2"),
    "{shot("3")} {metres(87, 3)}",
    station(0, 0),
    shot("4"),
  ])
  expect survey.pole_lines() == [0, 2, 4, 4]
}

test "a change of units doesn't rescale what was already set" {
  survey = surveyed([
    "41NNNN+UNITS 42....+M 43....+GON",
    "41NNNN+POLE 87....+00002000",
    "41NNNN+UNITS 42....+FT 43....+DEG",
    "11NNNN+1 21....+00000000 22....+09000000 31....+00100000",
  ])
  expect survey.shots[0].settings.pole?.value == 2
  expect survey.shots[0].reading?.distance == 30.48
}

test "a shot names the latest UNITS, even one that changes nothing" {
  feet = "41NNNN+UNITS 42....+FT 43....+DEG"
  survey = surveyed([
    shot("1"),
    "41NNNN+UNITS 42....+M 43....+GON",
    shot("2"),
    feet,
    shot("3"),
    feet,
    station(0, 0),
    shot("4"),
  ])
  expect survey.shots.map(s => s.settings.units?.line else 0) == [0, 2, 4, 6]
}

test "shots after a move wait for a new direction" {
  moved: List<Text> = [station(0, 0), reference(0), shot("1"), station(0, 0), shot("2")]
  expect surveyed(moved).reference_lines() == [2, 0]
  expect surveyed(moved + [reference(0), shot("3")]).reference_lines() == [2, 6, 6]
}

test "a direction doesn't reach back to an earlier station" {
  survey = surveyed([shot("1"), station(0, 0), shot("2"), station(5, 5), shot("3"), reference(0)])
  expect survey.reference_lines() == [0, 0, 6]
}

test "a second direction at a station is for the later shots" {
  survey = surveyed([station(0, 0), shot("1"), reference(0), shot("2"), reference(100), shot("3")])
  expect survey.reference_lines() == [3, 3, 5]
}

test "a reference has to give a direction" {
  expect surveyed([reference(0)]) fails Refusal.no_station
  expect surveyed([
    station(3, 4),
    "41NNNN+REF {gon(21, 0)} {metres(81, 3)} {metres(82, 4)}",
  ]) fails Refusal.mark_at_station
}

test "the station's own coordinates give no direction in feet either" {
  expect surveyed([
    station(1000, 2000),
    "41NNNN+REF {gon(21, 0)} 81...1+03280840 82...1+06561680",
  ]) fails Refusal.mark_at_station
}

// Writes a point's east and north as an instrument would, to the unit's nearest digit.
fn point_words(index: Int, micrometres: (i32, i32), unit: LengthUnit) -> Text {
  var text = ""
  for at, length in [micrometres.0, micrometres.1] {
    count = (Int(length).abs() * 1000 + unit.nanometres / 2) / unit.nanometres
    text.add(" {index + at}...{unit.digit}{if length < 0 { "-" } else { "+" }}{count.zero_pad(16)}")
  }

  text
}

test "no station is its own mark, whatever units the two are sent in" (
  micrometres: (i32, i32),
  station_unit: LengthUnit,
  mark_unit: LengthUnit,
) {
  code = each("REF", "FIXREF 42....+0000000000000002")
  expect surveyed([
    "*11NNNN+S{point_words(84, micrometres, station_unit)}",
    shot("A"),
    "*41NNNN+{code} 21...2+0000000000000000{point_words(81, micrometres, mark_unit)}",
  ]) fails Refusal.mark_at_station
}

test "a mark gives a direction once it's a millimetre away on either axis" {
  (axis, other) = each((81, 82), (82, 81))
  start = "41NNNN+REF {gon(21, 0)} {metres(other, 0)} {axis}...8{each("+", "-")}"
  expect surveyed([station(0, 0), "{start}00000099"]) fails Refusal.mark_at_station
  expect surveyed([station(0, 0), "{start}00000100", shot("A")]).reference_lines() == [2]
}
