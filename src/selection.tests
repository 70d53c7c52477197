import ./streams { begin, close, pole, shot, surveyed }

fn lines_of(plot: Text?, messages: [Text]) -> List<Int> {
  survey = surveyed(messages)
  shown = Selection(survey, plot)
  List.filled_by(messages.size, at => at + 1).filter(line => shown.has(line))
}

test "with no name, every line is shown" {
  expect lines_of(none, [shot("1"), begin("A"), close(), shot("2")]) == [1, 2, 3, 4]
}

test "a plot runs from its BEGIN to its CLOSE, and a second CLOSE is outside it" {
  expect lines_of("A", [shot("1"), begin("A"), pole(2), shot("2"), close(), close(), shot("3")])
    == [2, 3, 4, 5]
}

test "an open plot stops before the next BEGIN, or at the end of the stream" {
  day = [begin("A"), shot("1"), begin("B"), shot("2"), pole(2)]
  expect lines_of("A", day) == [1, 2]
  expect lines_of("B", day) == [3, 4, 5]
}

test "a name takes every outline that has its exact text" {
  day = [begin("7"), begin("7"), close(), begin("07"), close(), begin("7A"), begin("7")]
  expect lines_of("7", day) == [1, 2, 3, 7]
  expect lines_of("07", day) == [4, 5]
}

test "a name that no BEGIN has is refused, even if a point has it" {
  name = Text(each("12", "12/4a", "012/4A", "12/4A ", "", "P"))
  expect lines_of(name, [begin("12/4A"), shot("P"), close()]) fails NoPlot { .. }
}
