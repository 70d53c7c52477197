// Exact geometry on the grid. A ring is a list of points, in which the last is joined to the first.

part proofs/polygons

// A station and a shot's distance are each within a million kilometres of 0, so this has room to
// spare. The product of two differences needs an i128.
pub type Millimetres = Int where -4_000_000_000_000 <= it <= 4_000_000_000_000

pub data Point { east: Millimetres, north: Millimetres }

pub fn squared_distance(one: Point, other: Point) -> i128 {
  (east, north) = (i128(other.east - one.east), i128(other.north - one.north))
  east * east + north * north
}

data Side { start: Point, end: Point }

fn next(ring: [Point], at: Size) -> Size {
  if at + 1 == ring.size { 0 } else { at + 1 }
}

fn side_from(ring: [Point], at: Size) -> Side {
  Side { start: ring[at], end: ring[next(ring, at)] }
}

fn Side.west(self) -> Int { min(@start.east, @end.east) }
fn Side.east(self) -> Int { max(@start.east, @end.east) }
fn Side.south(self) -> Int { min(@start.north, @end.north) }
fn Side.north(self) -> Int { max(@start.north, @end.north) }

// Positive if the point is to the left of the side's line, and 0 if it's on it.
fn Side.turn_to(self, point: Point) -> i128 {
  i128(@end.east - @start.east) * i128(point.north - @start.north)
    - i128(@end.north - @start.north) * i128(point.east - @start.east)
}

fn Side.misses_line_of(self, other: Side) -> Bool {
  (first, last) = (other.turn_to(@start), other.turn_to(@end))
  (first > 0 and last > 0) or (first < 0 and last < 0)
}

fn Side.meets(self, other: Side) -> Bool {
  @south() <= other.north()
    and other.south() <= @north()
    and @west() <= other.east()
    and other.west() <= @east()
    and not other.misses_line_of(self)
    and not @misses_line_of(other)
}

// Whether going on from the side's end to this point turns right back, or either step has no
// length.
fn Side.doubles_back(self, point: Point) -> Bool {
  onward = i128(@end.east - @start.east) * i128(point.east - @end.east)
    + i128(@end.north - @start.north) * i128(point.north - @end.north)
  @turn_to(point) == 0 and onward <= 0
}

fn turns_back(ring: [Point], at: Size) -> Bool {
  side_from(ring, at).doubles_back(side_from(ring, next(ring, at)).end)
}

spec fn are_apart(ring: [Point], one: Size, other: Size) -> Bool {
  one == other
    or other == next(ring, one)
    or one == next(ring, other)
    or not side_from(ring, one).meets(side_from(ring, other))
}

pub spec fn has_no_clash(ring: [Point]) -> Bool {
  ring.size >= 3 and every i in 0..ring.size {
    not turns_back(ring, i) and every j in 0..ring.size { are_apart(ring, i, j) }
  }
}

// Whether the ring's sides share no point but the corner where one follows another. Such a ring
// always encloses an area.
pub fn is_simple(ring: [Point]) -> Bool {
  // The search misses no pair of sides. proofs/polygons.stet goes on to what that means on the
  // ground.
  claim result == has_no_clash(ring)

  if ring.size < 3 { return false }

  for at in 0..ring.size {
    invariant every i in 0..at { not turns_back(ring, i) }

    if turns_back(ring, at) { return false }
  }

  // Going from west to east, a side need only be compared with those that begin before it ends.
  sides = List.filled_by(ring.size, at => side_from(ring, at))
  var order = List.filled_by(ring.size, at => at)
  order.sort_by_int(at => sides[at].west())
  prove every i in 0..ring.size { order.has(i) }

  for rank, one in order {
    invariant every i in 0..rank {
      every j in i + 1..order.size { are_apart(ring, order[i], order[j]) }
    }

    side = sides[one]
    for later in rank + 1..order.size {
      invariant every j in rank + 1..later { are_apart(ring, one, order[j]) }

      other = order[later]
      if sides[other].west() > side.east() { break }
      if other == next(ring, one) or one == next(ring, other) { continue }
      if side.meets(sides[other]) { return false }
    }
  }

  true
}

// To the nearest millimetre. No square root of a whole number lies halfway.
fn Side.length(self) -> i128 {
  // It's within half a millimetre.
  spec exact_square = (@end.east - @start.east).power(2) + (@end.north - @start.north).power(2)
  claim result >= 0 and 4 * exact_square < (2 * result + 1) * (2 * result + 1)
  claim result == 0 or (2 * result - 1) * (2 * result - 1) < 4 * exact_square

  square = squared_distance(@start, @end)

  // The float is only a first guess. The loops make it exact, whichever way it's off.
  var length = i128(F64(square).sqrt().to_int() else panic("a side fits on the grid"))
  while length > 0 and length * (length - 1) >= square { length -= 1 }
  while length * (length + 1) < square {
    invariant length == 0 or (length > 0 and length * (length - 1) < square)

    length += 1
  }

  length
}

// In millimetres, from the first point on.
pub fn side_lengths(ring: [Point]) -> List<i128> {
  List.filled_by(ring.size, at => side_from(ring, at).length())
}

const square_millimetres_per_hundredth = 10_000

// Twice the signed area of the triangles from the grid's origin to the first `count` sides.
spec fn swept(ring: [Point], count: Int) -> Int {
  if not 0 < count <= ring.size { return 0 }
  (start, end) = (ring[count - 1], ring[if count == ring.size { 0 } else { count }])
  swept(ring, count - 1) + start.east * end.north - end.east * start.north
}

spec fn is_rounded_area(hundredths: Int, ring: [Point]) -> Bool {
  error = (swept(ring, ring.size).abs() - hundredths * 20_000).abs()
  error < 10_000 or (error == 10_000 and hundredths % 2 == 0)
}

// In hundredths of a square metre.
pub fn area(ring: [Point]) -> i128 {
  claim is_rounded_area(result, ring)

  var twice: i128 = 0
  for at in 0..ring.size {
    side = side_from(ring, at)
    twice += i128(side.start.east) * side.end.north - i128(side.end.east) * side.start.north
  }

  twice.abs().div_round(2 * square_millimetres_per_hundredth, :half_even)
    else panic("the divisor isn't 0")
}
