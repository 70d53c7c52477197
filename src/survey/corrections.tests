import ../streams {
  correction, gon, metres, numbered, pole, reference, shot, station, surveyed, use,
}

test "a pole correction covers both its ends, and leaves the pole in force alone" {
  before: List<Text> = [pole(2), shot("A"), shot("B"), pole(3), shot("C"), shot("D")]
  survey = surveyed(before + [correction("FIXPOLE", 3, 5, metres(87, 1)), shot("E")])
  expect survey.pole_lines() == [1, 7, 7, 4, 4]
}

test "where two corrections overlap, the later one holds and both are listed" {
  survey = surveyed([
    shot("A"),
    shot("B"),
    shot("C"),
    correction("FIXPOLE", 1, 2, metres(87, 1)),
    correction("FIXPOLE", 2, 3, metres(87, 2)),
  ])
  expect survey.pole_lines() == [4, 5, 5]
  expect survey.shots[1].correction_lines == [4, 5]
}

test "a correction can supply the direction that was forgotten at an earlier station" {
  direction = "{gon(21, 0)} {gon(44, 100)}"
  before: List<Text> = [shot("A"), station(0, 0), shot("B"), shot("C"), station(5, 5), shot("D")]
  expect surveyed(before + [correction("FIXREF", 3, 3, direction)]).reference_lines()
    == [0, 7, 0, 0]
  expect surveyed(before + [correction("FIXREF", 3, 6, direction)]) fails Refusal.spans_a_move
  expect surveyed(before + [correction("FIXREF", 1, 1, direction)]) fails Refusal.no_station
}

test "a correction replaces a shot's direction, and leaves the one in force alone" {
  survey = surveyed([
    station(0, 0),
    reference(0),
    shot("A"),
    shot("B"),
    correction("FIXREF", 4, rest: "{gon(21, 200)} {gon(44, 100)}"),
    shot("C"),
  ])
  north = Reference { circle: 0, target: :bearing(0) }
  east = Reference { circle: units.full_turn / 2, target: :bearing(units.full_turn / 4) }
  expect survey.shots.map(s => s.settings.reference?.value) == [north, east, north]
  expect survey.reference_lines() == [2, 5, 2]
}

test "no later message brings a void shot back" {
  later = each(
    correction("FIXREF", 2, rest: "{gon(21, 0)} {gon(44, 100)}"),
    correction("FIXPOLE", 2, rest: metres(87, 1)),
    correction("RENAME", 2, rest: "11....+B"),
    correction("VOID", 2),
    reference(0),
  )
  expect surveyed([station(0, 0), shot("A"), correction("VOID", 2), later]).shots[0].is_void
}

test "a shot can be renamed or struck out" {
  survey = surveyed([
    shot("7"),
    shot("7"),
    correction("RENAME", 1, rest: "11....+007"),
    correction("VOID", 2),
  ])
  expect survey.shots.map(s => "{s.point.value} {s.is_void}") == ["007 false", "7 true"]
}

test "a correction whose cover is in doubt is refused" {
  before: List<Text> = [shot("A"), pole(2), shot("B")]
  expect surveyed(before + [correction("VOID", 2)]) fails Refusal.no_such_shot(2)
  expect surveyed(before + [correction("VOID", 1, 5), shot("C")]) fails Refusal.no_such_shot(5)
  expect surveyed(before + [correction("VOID", 3, 1)]) fails Refusal.backwards
  expect surveyed(
    before + [numbered(3, shot("B")), correction("VOID", 3)]
  ) fails Refusal.sent_twice(3)
  expect surveyed(
    before + [correction("VOID", 10_001)]
  ) fails messages.MessageError.not_a_message_number(42)
  expect surveyed(
    before + [correction("RENAME", 1, 3, "11....+C")]
  ) fails messages.MessageError.stray_word(43)
}

test "a correction reaches across the step from 9999 to 0" {
  shots = [9998, 9999, 0, 1].map(number => numbered(number, shot("{number}")))
  survey = surveyed(shots + [numbered(2, correction("VOID", 9999, 0))])
  expect survey.shots.map(s => s.is_void) == [false, true, true, false]
}

test "a correction for today's shot never lands on yesterday's" {
  two_days = [1, 2, 3, 1, 3].map(number => numbered(number, shot("{number}")))
  expect surveyed(two_days + [correction("VOID", 1)]).shots.find_where(s => s.is_void) == 3
  expect surveyed(two_days + [correction("VOID", 2)]) fails Refusal.no_such_shot(2)
}

test "a round of numbers begins at any kind of message" {
  yesterday: List<Text> = [station(0, 0), reference(0), shot("A")]
  today: List<Text> = [numbered(1, station(5, 5)), numbered(2, reference(0)), numbered(3, pole(2))]
  expect surveyed(
    yesterday + today + [numbered(4, correction("VOID", 3))]
  ) fails Refusal.no_such_shot(3)
  expect surveyed(
    yesterday + today + [numbered(4, shot("B")), numbered(5, correction("VOID", 3, 4))]
  ) fails Refusal.no_such_shot(3)
}

test "a correction reaches back 9,999 messages, and no further" {
  before: List<Text> = [numbered(5, shot("A")), numbered(9999, pole(2)), numbered(0, pole(2))]
  expect surveyed(before + [numbered(4, correction("VOID", 5))]).shots[0].is_void
  expect surveyed(
    before + [numbered(each(5, 6), correction("VOID", 5))]
  ) fails Refusal.no_such_shot(5)
}

// The shot may itself come after a drop, and the last drop may be at the correction or before it.
test "a correction of any kind reaches past a drop only if that's from 9999" (
  one: MessageNumber,
  other: MessageNumber,
  third: MessageNumber,
) {
  [number, target, peak] = [one, other, third].sorted() else panic("there are three")
  if number == target { return }

  (code, rest) = each(
    ("FIXPOLE", metres(87, 1)),
    ("FIXREF", "{gon(21, 0)} {gon(44, 100)}"),
    ("RENAME", "11....+B"),
    ("VOID", ""),
  )
  dropped_from = each(peak, 9999)
  day: List<Text> = [
    numbered(each(0, 9998, 9999), station(0, 0)),
    numbered(target, shot("A")),
    numbered(dropped_from, pole(2)),
    each("#", numbered(0, pole(2))),
    numbered(number, correction(code, target, rest: rest)),
  ]
  if dropped_from == 9999 {
    expect surveyed(day).shots[0].correction_lines == [5]
  } else {
    expect surveyed(day) fails Refusal.in_earlier_job(target)
  }
}

test "FIXPOLE and FIXREF pass over a USE, and can't end at one" {
  (code, rest) = each(("FIXPOLE", metres(87, 1)), ("FIXREF", "{gon(21, 0)} {gon(44, 100)}"))
  before: List<Text> = [station(0, 0), shot("A"), use("A"), shot("B")]
  survey = surveyed(before + [correction(code, 2, 4, rest)])
  expect survey.shots.map(s => s.correction_lines.size) == [1, 0, 1]
  expect survey.shots[1] == surveyed(before).shots[1]

  (first, last) = each((2, 3), (3, 3), (3, 4))
  expect surveyed(before + [correction(code, first, last, rest)]) fails Refusal.ends_at_use(3)
}

test "a correction can't choose between a USE and a shot with one message number" {
  (one, other) = each((use("A"), shot("B")), (shot("B"), use("A")), (use("A"), use("A")))
  expect surveyed([one, numbered(1, other), correction("VOID", 1)]) fails Refusal.sent_twice(1)
}
