// Groups the corners into plots, by the BEGIN and CLOSE codes around them.

import ./boundaries
import ./corners { Corner }
import ./polygons { Point }
import ./survey { PlotMarker, Shot }
import ./warnings { Warning }

// An incomplete outline was closed, but its corners don't give the plot's shape. Nor do those of a
// crossed one, whose boundary crosses or touches itself.
pub type State = closed | crossed | incomplete | open

// A corner's place in an outline. Corners are counted from 1.
pub data Member { plot: Text, ordinal: Int, state: State }

// `line` is its BEGIN's, and `boundary` has indexes of corners.
pub data Outline { plot: Text, line: Size, state: State, boundary: List<Size> }

// Gives the ring to measure, if the outline has one.
pub fn Outline.shape(self, found: [Corner]) -> List<Point>? {
  if @state is :closed { boundaries.ring(found, @boundary) } else { none }
}

// `members` has an item for each corner, and `register` for each BEGIN.
pub data Outlines {
  members: List<Member?>,
  register: List<Outline> = [],
  warnings: List<Warning> = [],
}

type Beginning { plot: Text, line: Size, first_shot: Size }

const fewest_corners = 3

fn Outlines.warn(edit self, line: Size, take text: Text) { @warnings.push(Warning { line, text }) }

spec fn are_three_corners(a: Corner, b: Corner, c: Corner) -> Bool {
  a.placement is not :void
    and b.placement is not :void
    and c.placement is not :void
    and a.shot.point.value != b.shot.point.value
    and a.shot.point.value != c.shot.point.value
    and b.shot.point.value != c.shot.point.value
}

// Leaving out those that are void, these shots are all placed, and have three different numbers.
spec fn gives_shape(found: [Corner], start: Int, end: Int) -> Bool {
  0 <= start
    and end <= found.size
    and every at in start..end { found[at].placement is :placed(_) | :shared(_, _) | :void }
    and any a in start..end {
      any b in start..end {
        any c in start..end { are_three_corners(found[a], found[b], found[c]) }
      }
    }
}

// Whether this shot lies between a BEGIN of the plot and its CLOSE, among shots that give a shape.
spec fn is_enclosed(markers: [PlotMarker], found: [Corner], at: Int, plot: Str) -> Bool {
  any i in 1..markers.size {
    (start, end) = (markers[i - 1].shots_before, markers[i].shots_before)
    markers[i - 1].code is :begin(name)
      and name == plot
      and markers[i].code is :close
      and start <= at < end
      and gives_shape(found, start, end)
  }
}

spec fn closes_only_shapes(members: [Member?], markers: [PlotMarker], found: [Corner]) -> Bool {
  every at, member in members {
    if member is some(known) and known.state is :closed {
      is_enclosed(markers, found, at, known.plot)
    }
  }
}

spec fn is_simple_if_closed(outline: Outline, found: [Corner]) -> Bool {
  outline.state is not :closed
    or (boundaries.ring(found, outline.boundary) returns _
      and polygons.has_no_clash(boundaries.ring(found, outline.boundary)))
}

// A corner that's shot again counts once.
fn has_enough_corners(found: [Corner], indexes: [Size]) -> Bool {
  proved require every at in indexes { at < found.size }

  claim if result and every at in indexes { found[at].placement is not :void } {
    any a in indexes {
      any b in indexes {
        any c in indexes { are_three_corners(found[a], found[b], found[c]) }
      }
    }
  }

  var points = List<Str>()
  for at in indexes {
    invariant points.size < 3 and (points.size < 2 or points[0] != points[1])
    invariant every point in points { indexes.any(i => found[i].shot.point.value == point) }

    points.push_unique(found[at].shot.point.value)
    if points.size == fewest_corners { return true }
  }

  false
}

// Whether this shot's number is still held, though the outline from `start` to `end` has lost it.
spec fn is_left_out(corner: Corner, found: [Corner], start: Int, end: Int) -> Bool {
  corner.shot.reading is not none and corner.is_number_held and every at in start..end {
    found.get(at) is some(row)
      and (row.shot.is_void or row.shot.point.value != corner.shot.point.value)
  }
}

spec fn warns_of_losses(warnings: [Warning], found: [Corner], start: Int, end: Int) -> Bool {
  every at in start..end {
    if found.get(at) is some(corner) and is_left_out(corner, found, start, end) {
      warnings.any(warning => warning.line == corner.shot.source.line)
    }
  }
}

// The index after the last shot of the outline that `markers[i]` begins.
spec fn outline_end(markers: [PlotMarker], i: Int, shot_count: Int) -> Int {
  markers.get(i + 1)?.shots_before else shot_count
}

// Whether losses are warned of in every outline that's begun by one of the first `count` markers.
spec fn warns_of_all_losses(
  warnings: [Warning],
  markers: [PlotMarker],
  found: [Corner],
  count: Int,
) -> Bool {
  every i in 0..count {
    if markers.get(i) is some(marker) and marker.code is :begin(_) {
      warns_of_losses(warnings, found, marker.shots_before, outline_end(markers, i, found.size))
    }
  }
}

// A VOID takes a corner out of its outline even if the stone is shot again elsewhere, and the
// plot's area is then wrong.
fn left_out_warnings(found: [Corner], begun: Beginning, end: Size) -> List<Warning> {
  claim warns_of_losses(result, found, begun.first_shot, end)

  rows = found[begun.first_shot..end]
  struck = rows.filter(row => row.shot.is_void and not row.shot.is_use() and row.is_number_held)
  if struck.is_empty() { return [] }

  var kept = Set<Text>()
  for at, row in rows {
    invariant every point in kept {
      any i in begun.first_shot..begun.first_shot + at {
        not found[i].shot.is_void and found[i].shot.point.value == point
      }
    }

    if not row.shot.is_void { kept.add(row.shot.point.value) }
  }

  why = "this shot is void, but another has its number"
  struck.filter(row => not kept.has(row.shot.point.value)).map(row => Warning {
    line: row.shot.source.line,
    text: "point {row.shot.point.value} is left out of plot {begun.plot}: {why}",
  })
}

fn Outlines.add(edit self, found: [Corner], begun: Beginning, end: Size, is_closed: Bool) {
  claim @register.size == old @register.size + 1
    and @register[..old @register.size] == old @register
  claim @register.last() is some(outline) and is_simple_if_closed(outline, found)
  claim every warning in old @warnings { @warnings.has(warning) }
  claim warns_of_losses(@warnings, found, begun.first_shot, end)
  claim @members.size == old @members.size
  claim every at, member in @members {
    if member != (old @members)[at] and member is some(known) and known.state is :closed {
      is_closed
        and known.plot == begun.plot
        and begun.first_shot <= at < end
        and gives_shape(found, begun.first_shot, end)
    }
  }

  var indexes = List<Size>()
  for at in begun.first_shot..end {
    invariant at == begun.first_shot or at <= found.size
    invariant every i in indexes {
      begun.first_shot <= i < at and i < end and found[i].placement is not :void
    }

    invariant every i in begun.first_shot..at { found[i].placement is :void or indexes.has(i) }

    if found[at].placement is not :void { indexes.push(at) }
  }

  boundary = boundaries.without_check_shots(found, indexes)
  var state = State.incomplete
  if not is_closed {
    state = :open
    @warn(begun.line, "plot {begun.plot} is never closed")
  } else if not has_enough_corners(found, indexes) {
    @warn(begun.line, "plot {begun.plot} has fewer than {fewest_corners} corners")
  } else if indexes.any(at => found[at].placement is :unplaced(_)) {
    @warn(begun.line, "plot {begun.plot} has an unplaced corner")
  } else if not polygons.is_simple(boundaries.ring(found, boundary)) {
    state = :crossed
    @warn(begun.line, "plot {begun.plot} crosses or touches itself")
  } else {
    state = :closed
  }

  @warnings += left_out_warnings(found, begun, end)
  for before, at in indexes {
    @members[at] = Member { plot: begun.plot, ordinal: before + 1, state }
  }

  @register.push(Outline { plot: begun.plot, line: begun.line, state, boundary })
}

// The plot before it may have been closed too soon.
fn stray_close_warning(line: Size, earlier: [Outline]) -> Warning {
  Warning {
    line,
    text: "there's no open plot to close",
    reach: if earlier.last() is some(outline) { :plot(outline.plot) } else { :no_other },
  }
}

pub fn follow(markers: [PlotMarker], found: [Corner]) -> Outlines {
  // Every closed outline has three different point numbers, and all its corners are placed.
  claim closes_only_shapes(result.members, markers, found)

  // Its boundary never crosses or touches itself.
  claim every outline in result.register { is_simple_if_closed(outline, found) }

  // Whatever an outline has lost to a VOID is warned of.
  claim warns_of_all_losses(result.warnings, markers, found, markers.size)

  var outlines = Outlines { members: List.filled(found.size, none) }
  var current: Beginning? = none, first_lines = Map<Text, Size>()
  for at, marker in markers {
    invariant if current is some(begun) {
      at > 0
        and markers[at - 1].code == :begin(begun.plot)
        and markers[at - 1].shots_before == begun.first_shot
    }

    invariant if current is none { at == 0 or markers[at - 1].code is :close }
    invariant warns_of_all_losses(outlines.warnings, markers, found, at - 1)

    if current.take() is some(begun) {
      outlines.add(found, begun, marker.shots_before, is_closed: marker.code is :close)
    } else if marker.code is :close {
      outlines.warnings.push(stray_close_warning(marker.line, outlines.register))
    }

    if marker.code is :begin(plot) {
      current = Beginning { plot, line: marker.line, first_shot: marker.shots_before }
      first = first_lines.get_or_insert(plot, marker.line)
      if first != marker.line {
        outlines.warn(marker.line, "plot {plot} repeats the name from line {first}")
      }
    }
  }

  if current is some(begun) { outlines.add(found, begun, found.size, is_closed: false) }

  for at, corner in found {
    invariant warns_of_all_losses(outlines.warnings, markers, found, markers.size)

    shot = corner.shot
    if shot.is_use() and not shot.is_void and outlines.members[at] is none {
      outlines.warn(shot.source.line, "point {shot.point.value} is used outside any outline")
    }
  }

  outlines
}

// If a stone was shot for a plot, and some corner still holds its number, then either the outline
// still has that number or the shot is warned of.
pub proof fn no_corner_is_silently_lost(markers: [PlotMarker], shots: [Shot], i: Size, at: Size) {
  require i < markers.size and markers[i].code is :begin(_)
  require markers[i].shots_before <= at < outline_end(markers, i, shots.size) <= shots.size
  require shots[at].reading is not none
  require shots.any(holder => corners.has_point_number(holder, shots[at].point.value))

  claim if corners.from_shots(shots) returns found and follow(markers, found) returns plots {
    plots.warnings.any(warning => warning.line == shots[at].source.line)
      or any kept in markers[i].shots_before..outline_end(markers, i, shots.size) {
        not shots[kept].is_void and shots[kept].point.value == shots[at].point.value
      }
  }
}
