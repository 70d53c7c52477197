// Groups the corners into plots, by the BEGIN and CLOSE codes around them.

part outlines/verdicts, outlines/left_out

import ./boundaries
import ./corners { Corner }
import ./polygons { Point }
import ./survey { PlotMarker, Shot }
import ./warnings { Warning }

// A corner's place in an outline. Corners are counted from 1.
pub data Member { plot: Text, ordinal: Int, state: State }

// `line` is its BEGIN's, and `boundary` has indexes of corners.
pub data Outline { plot: Text, line: Size, state: State, boundary: List<Size> }

// Gives the ring to measure, if the outline has one.
pub fn Outline.shape(self, found: [Corner]) -> List<Point>? {
  if @state is :closed { boundaries.ring(found, @boundary) } else { none }
}

// `members` has an item for each corner, and `register` for each BEGIN.
pub data Outlines {
  members: List<Member?>,
  register: List<Outline> = [],
  warnings: List<Warning> = [],
}

type Beginning { plot: Text, line: Size, first_shot: Size }

fn Outlines.warn(edit self, line: Size, take text: Text) { @warnings.push(Warning { line, text }) }

// Gives their indexes. A void shot isn't a corner.
fn corners_between(found: [Corner], start: Size, end: Size) -> List<Size> {
  claim start >= end or end <= found.size
  claim every at in result { start <= at < end and found[at].placement is not :void }
  claim every at in start..end { found[at].placement is :void or result.has(at) }

  var indexes = List<Size>()
  for at in start..end {
    invariant at == start or at <= found.size
    invariant every i in indexes {
      start <= i < at and i < end and found[i].placement is not :void
    }

    invariant every i in start..at { found[i].placement is :void or indexes.has(i) }

    if found[at].placement is not :void { indexes.push(at) }
  }

  indexes
}

fn Outlines.add(edit self, found: [Corner], begun: Beginning, end: Size, is_closed: Bool) {
  claim @register.size == old @register.size + 1
    and @register[..old @register.size] == old @register
  claim @register.last() is some(outline) and is_simple_if_closed(outline, found)
  claim every warning in old @warnings { @warnings.has(warning) }
  claim warns_of_losses(@warnings, found, begun.first_shot, end)
  claim @members.size == old @members.size
  claim every at, member in @members {
    if member != (old @members)[at] and member is some(known) and known.state is :closed {
      is_closed
        and known.plot == begun.plot
        and begun.first_shot <= at < end
        and gives_shape(found, begun.first_shot, end)
    }
  }

  indexes = corners_between(found, begun.first_shot, end)
  boundary = boundaries.without_check_shots(found, indexes)
  verdict = judge(found, indexes, boundary, is_closed)
  if verdict.complaint is some(complaint) { @warn(begun.line, "plot {begun.plot} {complaint}") }

  state = verdict.state
  @warnings += left_out_warnings(found, begun, end)
  for before, at in indexes {
    @members[at] = Member { plot: begun.plot, ordinal: before + 1, state }
  }

  @register.push(Outline { plot: begun.plot, line: begun.line, state, boundary })
}

// The plot before it may have been closed too soon.
fn stray_close_warning(line: Size, earlier: [Outline]) -> Warning {
  Warning {
    line,
    text: "there's no open plot to close",
    reach: if earlier.last() is some(outline) { :plot(outline.plot) } else { :no_other },
  }
}

pub fn follow(markers: [PlotMarker], found: [Corner]) -> Outlines {
  // Every closed outline has three different point numbers, and all its corners are placed.
  claim closes_only_shapes(result.members, markers, found)

  // Its boundary never crosses or touches itself.
  claim every outline in result.register { is_simple_if_closed(outline, found) }

  // Whatever an outline has lost to a VOID is warned of.
  claim warns_of_all_losses(result.warnings, markers, found, markers.size)

  var outlines = Outlines { members: List.filled(found.size, none) }
  var current: Beginning? = none, first_lines = Map<Text, Size>()
  for at, marker in markers {
    invariant if current is some(begun) {
      at > 0
        and markers[at - 1].code == :begin(begun.plot)
        and markers[at - 1].shots_before == begun.first_shot
    }

    invariant if current is none { at == 0 or markers[at - 1].code is :close }
    invariant warns_of_all_losses(outlines.warnings, markers, found, at - 1)

    if current.take() is some(begun) {
      outlines.add(found, begun, marker.shots_before, is_closed: marker.code is :close)
    } else if marker.code is :close {
      outlines.warnings.push(stray_close_warning(marker.line, outlines.register))
    }

    if marker.code is :begin(plot) {
      current = Beginning { plot, line: marker.line, first_shot: marker.shots_before }
      first = first_lines.get_or_insert(plot, marker.line)
      if first != marker.line {
        outlines.warn(marker.line, "plot {plot} repeats the name from line {first}")
      }
    }
  }

  if current is some(begun) { outlines.add(found, begun, found.size, is_closed: false) }

  for at, corner in found {
    invariant warns_of_all_losses(outlines.warnings, markers, found, markers.size)

    shot = corner.shot
    if shot.is_use() and not shot.is_void and outlines.members[at] is none {
      outlines.warn(shot.source.line, "point {shot.point.value} is used outside any outline")
    }
  }

  outlines
}
