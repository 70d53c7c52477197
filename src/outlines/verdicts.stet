// Judges whether an outline is closed, and if it isn't, why not.

part of outlines

// An incomplete outline was closed, but its corners don't give the plot's shape. Nor do those of a
// crossed one, whose boundary crosses or touches itself.
pub type State = closed | crossed | incomplete | open

const fewest_corners = 3

pub table Verdict | state: State | complaint: Text? {
  never_closed    | :open        | "is never closed"
  too_few_corners | :incomplete  | "has fewer than {fewest_corners} corners"
  unplaced_corner | :incomplete  | "has an unplaced corner"
  crosses_itself  | :crossed     | "crosses or touches itself"
  sound           | :closed      | none
}

// `indexes` has the outline's corners, and `boundary` those of them that aren't check shots.
fn judge(found: [Corner], indexes: [Size], boundary: [Size], has_close: Bool) -> Verdict {
  proved require every at in indexes { at < found.size }

  if not has_close { return :never_closed }
  if not has_enough_corners(found, indexes) { return :too_few_corners }
  if indexes.any(at => found[at].placement is :unplaced(_)) { return :unplaced_corner }
  if not polygons.is_simple(boundaries.ring(found, boundary)) { return :crosses_itself }
  :sound
}

// A corner that's shot again counts once.
fn has_enough_corners(found: [Corner], indexes: [Size]) -> Bool {
  proved require every at in indexes { at < found.size }

  claim if result and every at in indexes { found[at].placement is not :void } {
    any a in indexes {
      any b in indexes {
        any c in indexes { are_three_corners(found[a], found[b], found[c]) }
      }
    }
  }

  var points = List<Str>()
  for at in indexes {
    invariant points.size < 3 and (points.size < 2 or points[0] != points[1])
    invariant every point in points { indexes.any(i => found[i].shot.point.value == point) }

    points.push_unique(found[at].shot.point.value)
    if points.size == fewest_corners { return true }
  }

  false
}

// The rest is what the claims check this code against.

spec fn are_three_corners(a: Corner, b: Corner, c: Corner) -> Bool {
  a.placement is not :void
    and b.placement is not :void
    and c.placement is not :void
    and a.shot.point.value != b.shot.point.value
    and a.shot.point.value != c.shot.point.value
    and b.shot.point.value != c.shot.point.value
}

// Leaving out those that are void, these shots are all placed, and have three different numbers.
spec fn gives_shape(found: [Corner], start: Int, end: Int) -> Bool {
  0 <= start
    and end <= found.size
    and every at in start..end { found[at].placement is :placed(_) | :shared(_, _) | :void }
    and any a in start..end {
      any b in start..end {
        any c in start..end { are_three_corners(found[a], found[b], found[c]) }
      }
    }
}

// Whether this shot lies between a BEGIN of the plot and its CLOSE, among shots that give a shape.
spec fn is_enclosed(markers: [PlotMarker], found: [Corner], at: Int, plot: Str) -> Bool {
  any i in 1..markers.size {
    (start, end) = (markers[i - 1].shots_before, markers[i].shots_before)
    markers[i - 1].code is :begin(name)
      and name == plot
      and markers[i].code is :close
      and start <= at < end
      and gives_shape(found, start, end)
  }
}

spec fn closes_only_shapes(members: [Member?], markers: [PlotMarker], found: [Corner]) -> Bool {
  every at, member in members {
    if member is some(known) and known.state is :closed {
      is_enclosed(markers, found, at, known.plot)
    }
  }
}

spec fn is_simple_if_closed(outline: Outline, found: [Corner]) -> Bool {
  outline.state() is not :closed
    or (boundaries.ring(found, outline.boundary) returns _
      and polygons.has_no_clash(boundaries.ring(found, outline.boundary)))
}
