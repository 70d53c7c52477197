import ./streams { begin, close, correction, reference, shot, station, surveyed }

// Follows messages that start at line 3, after the instrument has been set up.
fn followed(messages: List<Text>) -> (Text, Text) {
  setup: List<Text> = [station(0, 0), reference(0)]
  survey = surveyed(setup + messages)
  found = corners.from_shots(survey.shots)
  outlines = follow(survey.plot_markers, found)
  members =
    outlines.members.map(member => member.map(m => "{m.plot}{m.ordinal} {m.state.name}") else "-")
  as_printed = outlines.warnings(survey.plot_markers, found).sorted_by(w => w.line)
  (members.join(", "), as_printed.map(w => "{w.line}: {w.text}").join(", "))
}

test "the shots between the codes are a plot's corners, even across a move" {
  expect followed([
    shot("1"),
    begin("A"),
    shot("2"),
    shot("3", 100),
    station(9, 9),
    shot("4"),
    close(),
    reference(0),
    shot("5"),
  ]) == ("-, A1 closed, A2 closed, A3 closed, -", "")
}

test "a void shot isn't a corner" {
  expect followed([begin("A"), shot("1"), shot("2"), shot("3"), close(), correction("VOID", 5)])
    == ("A1 incomplete, -, A2 incomplete", "3: plot A has fewer than 3 corners")
}

test "an unplaced corner keeps its place in the outline" {
  expect followed([begin("A"), shot("1"), shot("2", distance: 0), shot("3"), close()])
    == ("A1 incomplete, A2 incomplete, A3 incomplete", "3: plot A has an unplaced corner")
}

test "neither the next plot nor the stream's end closes an outline" {
  expect followed([begin("A"), shot("1"), begin("B"), shot("2")])
    == ("A1 open, B1 open", "3: plot A is never closed, 5: plot B is never closed")
}

test "a stray CLOSE, an empty plot and a repeated name are reported" {
  expect followed([shot("1"), close()]) == ("-", "4: there's no open plot to close")
  expect followed([begin("A"), close(), begin("A")]).1
    == "3: plot A has fewer than 3 corners, 5: plot A repeats the name from line 3, "
      + "5: plot A is never closed"
}

test "four shots close a plot just when A, B and C are all left after a correction" {
  var points = List.filled_by(4, _ => Text(each("A", "B", "C")))
  var messages: List<Text> = [begin("P")]
  messages += List.filled_by(4, i => shot(points[i], i * 100)) + [close()]
  at = each(0..4)
  match each("VOID", "RENAME", "neither") {
    "VOID" => {
      messages.push(correction("VOID", 4 + at))
      points.remove(at)
    }
    "RENAME" => {
      messages.push(correction("RENAME", 4 + at, rest: "11....+A"))
      points[at] = "A"
    }
    else => {}
  }

  (members, warnings) = followed(messages)
  if points.has("A") and points.has("B") and points.has("C") {
    expect members.count("closed") == points.size and warnings == ""
  } else {
    expect members.count("incomplete") == points.size
    expect warnings == "3: plot P has fewer than 3 corners"
  }
}

test "three numbers at one spot enclose no area" {
  expect followed([begin("A"), shot("1"), shot("2"), shot("3"), close()])
    == ("A1 crossed, A2 crossed, A3 crossed", "3: plot A crosses or touches itself")
}

test "a check shot keeps its place, and doesn't make the outline touch itself" {
  expect followed([begin("A"), shot("1"), shot("2", 100), shot("3", 200), shot("1"), close()])
    == ("A1 closed, A2 closed, A3 closed, A4 closed", "")
}

test "striking out a corner can uncross an outline" {
  bow: List<Text> = [begin("A"), shot("1"), shot("2", 200), shot("3", 100), shot("4", 300), close()]
  expect followed(bow).1 == "3: plot A crosses or touches itself"
  expect followed(bow + [correction("VOID", 7)]) == ("A1 closed, A2 closed, A3 closed, -", "")
}
