// Groups the corners into plots, by the BEGIN and CLOSE codes around them.

import ./corners { Corner, Warning }
import ./survey { PlotMarker }

// An incomplete outline was closed, but its corners don't give the plot's shape.
pub type State = closed | incomplete | open

// A corner's place in an outline. Corners are counted from 1.
pub data Member { plot: Text, ordinal: Int, state: State }

// `members` has an item for each corner.
pub data Outlines { members: List<Member?>, warnings: List<Warning> = [] }

type Beginning { plot: Text, line: Size, first_shot: Size }

const fewest_corners = 3

fn Outlines.warn(edit self, line: Size, take text: Text) { @warnings.push(Warning { line, text }) }

fn Outlines.add(edit self, found: [Corner], begun: Beginning, end: Size, is_closed: Bool) {
  var indexes = List<Size>()
  for at in begun.first_shot..end {
    if found[at].placement is not :void { indexes.push(at) }
  }

  var state = State.incomplete
  if not is_closed {
    state = :open
    @warn(begun.line, "plot {begun.plot} is never closed")
  } else if indexes.size < fewest_corners {
    @warn(begun.line, "plot {begun.plot} has fewer than {fewest_corners} corners")
  } else if indexes.any(at => found[at].placement is :unplaced(_)) {
    @warn(begun.line, "plot {begun.plot} has an unplaced corner")
  } else {
    state = :closed
  }

  for before, at in indexes {
    @members[at] = Member { plot: begun.plot, ordinal: before + 1, state }
  }
}

pub fn follow(markers: [PlotMarker], found: [Corner]) -> Outlines {
  var outlines = Outlines { members: List.filled(found.size, none) }
  var current: Beginning? = none, first_lines = Map<Text, Size>()
  for marker in markers {
    if current.take() is some(begun) {
      outlines.add(found, begun, marker.shots_before, is_closed: marker.code is :close)
    } else if marker.code is :close {
      outlines.warn(marker.line, "there's no open plot to close")
    }

    if marker.code is :begin(plot) {
      current = Beginning { plot, line: marker.line, first_shot: marker.shots_before }
      first = first_lines.get_or_insert(plot, marker.line)
      if first != marker.line {
        outlines.warn(marker.line, "plot {plot} repeats the name from line {first}")
      }
    }
  }

  if current is some(begun) { outlines.add(found, begun, found.size, is_closed: false) }
  outlines
}
