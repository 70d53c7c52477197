import ./streams { numbered, shot, surveyed }

// Gives 0 for a shot that has none.
fn Survey.reference_lines(self) -> List<Int> { @shots.map(s => s.settings.reference?.line else 0) }
fn Survey.pole_lines(self) -> List<Int> { @shots.map(s => s.settings.pole?.line else 0) }

test "blank lines and comments count as lines, and say nothing" {
  expect surveyed(["", "# día 2", shot("1")]).shots.map(s => s.source.line) == [3]
}

test "space around a line is passed over" {
  survey = surveyed([" \t", "  # indented", "\t{shot("1")} "])
  expect survey.shots.map(s => s.source.text) == [numbered(3, shot("1"))]
}

test "only a # makes a comment" {
  for byte in 33..=126 {
    var survey = Survey.new(), is_refused = false
    survey.read_line(1, concat([[u8(byte)], " noise"])) catch _ { is_refused = true }
    expect is_refused == (byte != '#')
  }
}
