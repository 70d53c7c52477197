// Finds the corners that a VOID has taken from an outline, though their numbers are still held.

part of outlines

// A VOID takes a corner out of its outline even if the stone is shot again elsewhere, and the
// plot's area is then wrong.
fn left_out_of(span: Span, found: [Corner]) -> List<Warning> {
  claim warns_of_losses(result, found, span.start, span.end)

  rows = found[span.start..span.end]
  struck = rows.filter(row => row.shot.is_void and not row.shot.is_use() and row.is_number_held)
  if struck.is_empty() { return [] }

  var kept = Set<Text>()
  for at, row in rows {
    invariant every point in kept {
      any i in span.start..span.start + at {
        not found[i].shot.is_void and found[i].shot.point.value == point
      }
    }

    if not row.shot.is_void { kept.add(row.shot.point.value) }
  }

  why = "this shot is void, but another has its number"
  struck.filter(row => not kept.has(row.shot.point.value)).map(row => Warning {
    line: row.shot.source.line,
    text: "point {row.shot.point.value} is left out of plot {span.plot}: {why}",
  })
}

fn left_out_warnings(markers: [PlotMarker], found: [Corner]) -> List<Warning> {
  claim warns_of_all_losses(result, markers, found, markers.size)

  var warnings = List<Warning>()
  for at in 0..markers.size {
    if span_from(markers, at, found.size) is some(span) { warnings += left_out_of(span, found) }
  }

  warnings
}

// The rest is what the claims check this code against.

// Whether this shot's number is still held, though the outline from `start` to `end` has lost it.
spec fn is_left_out(corner: Corner, found: [Corner], start: Int, end: Int) -> Bool {
  corner.shot.reading is not none and corner.is_number_held and every at in start..end {
    found.get(at) is some(row)
      and (row.shot.is_void or row.shot.point.value != corner.shot.point.value)
  }
}

spec fn warns_of_losses(warnings: [Warning], found: [Corner], start: Int, end: Int) -> Bool {
  every at in start..end {
    if found.get(at) is some(corner) and is_left_out(corner, found, start, end) {
      warnings.any(warning => warning.line == corner.shot.source.line)
    }
  }
}

// The index after the last shot of the outline that `markers[i]` begins.
spec fn outline_end(markers: [PlotMarker], i: Int, shot_count: Int) -> Int {
  markers.get(i + 1)?.shots_before else shot_count
}

// Whether losses are warned of in every outline that's begun by one of the first `count` markers.
spec fn warns_of_all_losses(
  warnings: [Warning],
  markers: [PlotMarker],
  found: [Corner],
  count: Int,
) -> Bool {
  every i in 0..count {
    if markers.get(i) is some(marker) and marker.code is :begin(_) {
      warns_of_losses(warnings, found, marker.shots_before, outline_end(markers, i, found.size))
    }
  }
}

// If a stone was shot for a plot, and some corner still holds its number, then either the outline
// still has that number or the shot is warned of.
pub proof fn no_corner_is_silently_lost(markers: [PlotMarker], shots: [Shot], i: Size, at: Size) {
  require i < markers.size and markers[i].code is :begin(_)
  require markers[i].shots_before <= at < outline_end(markers, i, shots.size) <= shots.size
  require shots[at].reading is not none
  require shots.any(holder => corners.has_point_number(holder, shots[at].point.value))

  claim if corners.from_shots(shots) returns found
      and follow(markers, found) returns plots
      and plots.warnings(markers, found) returns given {
    given.any(warning => warning.line == shots[at].source.line)
      or any kept in markers[i].shots_before..outline_end(markers, i, shots.size) {
        not shots[kept].is_void and shots[kept].point.value == shots[at].point.value
      }
  }
}
