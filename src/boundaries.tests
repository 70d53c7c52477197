import ./streams { gon, reference, shot, station, surveyed, use }

// A plumb shot, from a station that's given in millimetres.
fn corner_at(point: Str, east: Int, north: Int = 0) -> List<Text> {
  [
    "11NNNN+S 84...0+{east.zero_pad(8)} 85...0+{north.zero_pad(8)}",
    reference(0),
    shot(point, zenith: 0),
  ]
}

fn kept(messages: [Text]) -> List<Size> {
  survey = surveyed(messages)
  without_check_shots(corners.from_shots(survey.shots), List.filled_by(survey.shots.size, at => at))
}

fn kept_of(spots: [(Str, Int)]) -> List<Size> {
  kept(spots.flat_map(((point, east)) => corner_at(point, east)))
}

test "a check shot has the same number, and is at most 0.100 m away in any direction" {
  expect kept(corner_at("7", 0) + corner_at("7", 60, 80)) == [0]
  expect kept(corner_at("7", 0) + corner_at("7", 100, 1)) == [0, 1]
  expect kept_of([("7", 0), ("07", 0)]) == [0, 1]
}

test "it's measured from the last corner that was kept" {
  expect kept_of([("A", 0), ("A", 80), ("A", 160), ("A", 240)]) == [0, 2]
  expect kept_of([("A", 0), ("B", 900), ("A", 0), ("C", 500)]) == [0, 1, 2, 3]
}

test "only the last that was kept is matched with the first" {
  expect kept_of([("A", 100), ("B", 900), ("A", 180), ("A", 260)]) == [0, 1]
  expect kept_of([("A", 100), ("B", 900), ("A", 260), ("A", 180)]) == [0, 1, 2]
  expect kept_of([("A", 100), ("B", 900), ("A", 20), ("A", 180)]) == [0, 1, 2]
  expect kept_of([("A", 100)]) == [0]
}

test "a USE can be a check shot, and an unplaced corner can't" {
  expect kept([station(0, 0), reference(0), shot("A"), use("A")]) == [0]
  expect kept([use("A"), use("A")]) == [0, 1]
}
