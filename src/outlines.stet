// Groups the corners into plots, by the BEGIN and CLOSE codes around them.

part outlines/verdicts, outlines/left_out

import ./boundaries
import ./corners { Corner }
import ./polygons { Point }
import ./survey { PlotMarker, Shot }
import ./warnings { Warning }

// A corner's place in an outline. Corners are counted from 1.
pub data Member { plot: Text, ordinal: Int, state: State }

// `line` is its BEGIN's, and `boundary` has indexes of corners.
pub data Outline { plot: Text, line: Size, verdict: Verdict, boundary: List<Size> }

pub fn Outline.state(self) -> State { @verdict.state }

// Gives the ring to measure, if the outline has one.
pub fn Outline.shape(self, found: [Corner]) -> List<Point>? {
  if @state() is :closed { boundaries.ring(found, @boundary) } else { none }
}

// `members` has an item for each corner, and `register` for each BEGIN.
pub data Outlines { members: List<Member?>, register: List<Outline> = [] }

// The shots `start..end`, which run from a BEGIN to the next CLOSE or BEGIN, or the stream's end.
data Span { plot: Str, line: Size, start: Size, end: Size, has_close: Bool }

// Gives none if this marker is a CLOSE.
fn span_from(markers: [PlotMarker], at: Size, shot_count: Size) -> Span? {
  marker = markers[at]
  :begin(plot) = marker.code else return none
  next = markers.get(at + 1)
  Span {
    plot,
    line: marker.line,
    start: marker.shots_before,
    end: next?.shots_before else shot_count,
    has_close: next?.code is some(:close),
  }
}

// Gives their indexes. A void shot isn't a corner.
fn corners_in(found: [Corner], span: Span) -> List<Size> {
  claim span.start >= span.end or span.end <= found.size
  claim every at in result {
    span.start <= at < span.end and found[at].placement is not :void
  }

  claim every at in span.start..span.end { found[at].placement is :void or result.has(at) }

  var indexes = List<Size>()
  for at in span.start..span.end {
    if found[at].placement is not :void { indexes.push(at) }
  }

  indexes
}

fn Outlines.add(edit self, found: [Corner], span: Span) {
  claim @register.size == old @register.size + 1
    and @register[..old @register.size] == old @register
  claim @register.last() is some(outline) and is_simple_if_closed(outline, found)
  claim @members.size == old @members.size
  claim every at, member in @members {
    if member != (old @members)[at] and member is some(known) and known.state is :closed {
      span.has_close
        and known.plot == span.plot
        and span.start <= at < span.end
        and gives_shape(found, span.start, span.end)
    }
  }

  indexes = corners_in(found, span)
  boundary = boundaries.without_check_shots(found, indexes)
  verdict = judge(found, indexes, boundary, span.has_close)
  for before, at in indexes {
    @members[at] = Member { plot: span.plot, ordinal: before + 1, state: verdict.state }
  }

  @register.push(Outline { plot: span.plot, line: span.line, verdict, boundary })
}

pub fn follow(markers: [PlotMarker], found: [Corner]) -> Outlines {
  // Every closed outline has three different point numbers, and all its corners are placed.
  claim closes_only_shapes(result.members, markers, found)

  // Its boundary never crosses or touches itself.
  claim every outline in result.register { is_simple_if_closed(outline, found) }

  var outlines = Outlines { members: List.filled(found.size, none) }
  for at in 0..markers.size {
    if span_from(markers, at, found.size) is some(span) { outlines.add(found, span) }
  }

  outlines
}

fn repeated_name_warnings(register: [Outline]) -> List<Warning> {
  var warnings = List<Warning>(), first_lines = Map<Text, Size>()
  for outline in register {
    first = first_lines.get_or_insert(outline.plot, outline.line)
    if first == outline.line { continue }
    text = "plot {outline.plot} repeats the name from line {first}"
    warnings.push(Warning { line: outline.line, text })
  }

  warnings
}

fn verdict_warnings(register: [Outline]) -> List<Warning> {
  register.filter_map(outline => {
    complaint = try outline.verdict.complaint
    Warning { line: outline.line, text: "plot {outline.plot} {complaint}" }
  })
}

// Each bears on the plot before it, which may have been closed too soon.
fn stray_close_warnings(markers: [PlotMarker]) -> List<Warning> {
  var warnings = List<Warning>(), last_plot: Str? = none
  for at, marker in markers {
    if marker.code is :begin(plot) {
      last_plot = plot
    } else if at == 0 or markers[at - 1].code is :close {
      warnings.push(Warning {
        line: marker.line,
        text: "there's no open plot to close",
        reach: if last_plot is some(plot) { :plot(plot) } else { :no_other },
      })
    }
  }

  warnings
}

fn stray_use_warnings(found: [Corner], members: [Member?]) -> List<Warning> {
  var warnings = List<Warning>()
  for at, corner in found {
    shot = corner.shot
    if shot.is_use() and not shot.is_void and members[at] is none {
      text = "point {shot.point.value} is used outside any outline"
      warnings.push(Warning { line: shot.source.line, text })
    }
  }

  warnings
}

pub fn Outlines.warnings(self, markers: [PlotMarker], found: [Corner]) -> List<Warning> {
  // Whatever an outline has lost to a VOID is warned of.
  claim warns_of_all_losses(result, markers, found, markers.size)

  // Two warnings about one BEGIN are printed in this order.
  repeated_name_warnings(@register)
    + verdict_warnings(@register)
    + stray_close_warnings(markers)
    + stray_use_warnings(found, @members)
    + left_out_warnings(markers, found)
}
