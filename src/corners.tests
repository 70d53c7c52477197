import ./streams { correction, shot, surveyed }

// Gives 0 for a shot that repeats none.
fn repeats(messages: [Text]) -> List<Int> {
  survey = surveyed(messages)
  from_shots(survey.shots).map(corner => corner.repeats_line else 0)
}

test "only the very same text is a repeat" {
  expect repeats(["7", "07", "7", "7a", "7A", "7"].map(point => shot(point))) == [0, 0, 1, 0, 0, 1]
}

test "striking out or renaming either shot settles a repeat" {
  which = each(1, 2)
  settle = each(correction("VOID", which), correction("RENAME", which, rest: "11....+8"))
  expect repeats([shot("7"), shot("7"), settle]) == [0, 0]
}

test "renaming an older shot doesn't take a number from the corner that has it" {
  expect repeats([shot("7"), shot("8"), correction("RENAME", 1, rest: "11....+8")]) == [2, 0]
}

test "renaming a corner to its own number doesn't hand that number to its repeat" {
  expect repeats([shot("7"), shot("7"), correction("RENAME", 1, rest: "11....+7")]) == [0, 1]
}
