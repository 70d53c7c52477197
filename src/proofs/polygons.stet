part of polygons

// Whether the point that's s / whole of the way along one side is t / whole of the way along the
// other. Sides between grid points that meet at all do so at such a point.
spec fn coincide(one: Side, s: Int, other: Side, t: Int, whole: Int) -> Bool {
  whole > 0
    and 0 <= s <= whole
    and 0 <= t <= whole
    and one.start.east * (whole - s) + one.end.east * s
      == other.start.east * (whole - t) + other.end.east * t
    and one.start.north * (whole - s) + one.end.north * s
      == other.start.north * (whole - t) + other.end.north * t
}

proof fn lies_between(a: Int, b: Int, s: Int, whole: Int) {
  require whole > 0, 0 <= s <= whole, a * (whole - s) + b * s == 0

  claim min(a, b) <= 0 <= max(a, b)
}

proof fn reaches(one: Side, s: Int, other: Side, t: Int, whole: Int) {
  require coincide(one, s, other, t, whole)

  claim one.west() <= other.east() and one.south() <= other.north()
  claim not one.misses_line_of(other)

  // The common point is on the other side's line, and its turn is a blend of the two ends'.
  prove other.turn_to(one.start) * (whole - s) + other.turn_to(one.end) * s == 0

  lies_between(other.turn_to(one.start), other.turn_to(one.end), s, whole)
}

// Going back along (a, b) and going on along (c, d) never lead to one point.
proof fn ways_part(a: Int, b: Int, back: Int, c: Int, d: Int, on: Int) {
  require back <= 0, on >= 0, c * on == a * back, d * on == b * back
  require a * d - b * c != 0 or a * c + b * d > 0

  claim back == 0 and on == 0

  prove (a * d - b * c) * on == 0
}

proof fn share_only_their_corner(one: Side, s: Int, other: Side, t: Int, whole: Int) {
  require coincide(one, s, other, t, whole)
  require one.end == other.start and not one.doubles_back(other.end)

  claim s == whole and t == 0

  (a, b) = (one.end.east - one.start.east, one.end.north - one.start.north)
  (c, d) = (other.end.east - one.end.east, other.end.north - one.end.north)
  ways_part(a, b, s - whole, c, d, t)
}

// If two sides of a simple ring have a point in common, it's where one ends and the next begins.
pub proof fn a_simple_ring_never_touches_itself(
  ring: [Point],
  i: Size,
  s: Int,
  j: Size,
  t: Int,
  whole: Int,
) {
  require i < j < ring.size
  require coincide(
    Side { start: ring[i], end: ring[i + 1] },
    s,
    Side { start: ring[j], end: ring[(j + 1) % ring.size] },
    t,
    whole,
  )

  claim if is_simple(ring) {
    (j == i + 1 and s == whole and t == 0)
      or (i == 0 and j == ring.size - 1 and s == 0 and t == whole)
  }

  (one, other) = (side_from(ring, i), side_from(ring, j))
  reaches(one, s, other, t, whole)
  reaches(other, t, one, s, whole)
  if has_no_clash(ring) {
    prove are_apart(ring, i, j)
    if j == i + 1 {
      share_only_their_corner(one, s, other, t, whole)
    } else {
      share_only_their_corner(other, t, one, s, whole)
    }
  }
}

proof fn swept_from(ring: [Point], first: Int, other: [Point], count: Int) {
  require 0 <= first < ring.size, other == ring[first..] + ring[..first], 0 <= count <= ring.size
  decreases count

  claim swept(other, count) + swept(ring, first)
    == if first + count <= ring.size {
      swept(ring, first + count)
    } else {
      swept(ring, ring.size) + swept(ring, first + count - ring.size)
    }

  if count > 0 {
    swept_from(ring, first, other, count - 1)

    // The side that `other` has just added is the one that `ring` adds at `end`.
    end = if first + count <= ring.size { first + count } else { first + count - ring.size }
    prove swept(other, count) - swept(other, count - 1) == swept(ring, end) - swept(ring, end - 1)
  }
}

pub proof fn area_is_the_same_from_any_corner(ring: [Point], first: Size, other: [Point]) {
  require first < ring.size, other == ring[first..] + ring[..first]

  claim if area(ring) returns before and area(other) returns after { after == before }

  // The same sides are added up, in another order.
  swept_from(ring, first, other, ring.size)
}

proof fn swept_backwards(ring: [Point], other: [Point], count: Int) {
  require other == ring.reversed(), 0 <= count < ring.size
  decreases count

  claim swept(other, count) == swept(ring, ring.size - 1 - count) - swept(ring, ring.size - 1)

  if count > 0 { swept_backwards(ring, other, count - 1) }
}

pub proof fn area_is_the_same_in_either_direction(ring: [Point], other: [Point]) {
  require other == ring.reversed()

  claim if area(ring) returns before and area(other) returns after { after == before }

  if ring.size > 0 { swept_backwards(ring, other, ring.size - 1) }
}

spec fn is_moved(ring: [Point], east: Int, north: Int, other: [Point]) -> Bool {
  other.size == ring.size and every i, point in ring {
    other[i].east == point.east + east and other[i].north == point.north + north
  }
}

proof fn swept_elsewhere(ring: [Point], east: Int, north: Int, other: [Point], count: Int) {
  require is_moved(ring, east, north, other), ring.size > 0, 0 <= count <= ring.size
  decreases count

  spec end = ring[if count == ring.size { 0 } else { count }]
  claim swept(other, count)
    == swept(ring, count) + east * (end.north - ring[0].north) - north * (end.east - ring[0].east)

  if count > 0 { swept_elsewhere(ring, east, north, other, count - 1) }
}

pub proof fn area_is_the_same_anywhere(ring: [Point], east: Int, north: Int, other: [Point]) {
  require is_moved(ring, east, north, other)

  claim if area(ring) returns before and area(other) returns after { after == before }

  if ring.size > 0 { swept_elsewhere(ring, east, north, other, ring.size) }
}
