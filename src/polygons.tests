import random
import ./shapes { Spot }

fn ring_of(spots: [Spot], scale: Int = 1) -> List<Point> {
  spots.map(((east, north)) => Point { east: east * scale, north: north * scale })
}

test "a dent, and a stone along a straight side, are fine" {
  expect is_simple(ring_of([(0, 3), (4, 0), (0, -3), (1, 0)]))
  expect is_simple(ring_of([(0, 3), (0, 1), (0, -3), (4, 0)]))
}

test "crossing, touching, doubling back and standing still aren't" {
  expect not is_simple(ring_of([(0, 3), (0, -3), (4, 0), (-5, 0)]))
  expect not is_simple(ring_of([(0, 3), (0, -3), (1, 0), (0, 1), (4, 0)]))
  expect not is_simple(ring_of([(0, 0), (4, 0), (2, 0), (2, 2)]))
  expect not is_simple(ring_of([(0, 0), (4, 0), (4, 0), (2, 2)]))
}

test "every ring of up to five corners on nine spots agrees with the model, at any scale" {
  size = each(0..=5)
  for code in 0..9.pow(size) {
    spots = List.filled_by(size, at => (code / 9.pow(at) % 3 - 1, code / 9.pow(at) / 3 % 3 - 1))
    is_crossed = shapes.is_crossed(spots)
    expect is_simple(ring_of(spots)) != is_crossed
    expect is_simple(ring_of(spots, 2_000_000_000_000)) != is_crossed
  }
}

// A long ring that's drawn at random nearly always crosses itself, so this keeps the corners that
// fit.
test "a ring that grows a corner at a time agrees with the model" (seed: u64) {
  var rng = random.new(seed), spots: List<Spot> = [(2, 2), (8, 3), (5, 8)]
  for _ in 0..150 {
    var longer = copy spots
    longer.insert(rng.below(spots.size + 1), (rng.below(11), rng.below(11)))
    is_crossed = shapes.is_crossed(longer)
    expect is_simple(ring_of(longer)) != is_crossed
    if not is_crossed { spots = longer }
  }
}

test "on the longest side, a miss by far less than a millimetre is told from a crossing" {
  far = 2_000_000_000_000
  expect is_simple(ring_of([(0, 0), (far, far - 1), (0, far), (1, 1)]))
  expect not is_simple(ring_of([(0, 0), (far, far - 1), (0, far), (far - 1, far - 2)]))
}

type Near = Int where -500_000 <= it <= 500_000

test "the area and the sides agree with the model" (near: List<(Near, Near)>) {
  spots: List<Spot> = near.map(((east, north)) => (Int(east), Int(north)))
  expect area(ring_of(spots)) == shapes.area(spots)
  expect side_lengths(ring_of(spots)).map(length => Int(length)) == shapes.lengths(spots)
}

test "only an exact half of a hundredth goes to the even one" {
  (base, hundredths) = each((10_000, 0), (10_001, 1), (29_999, 1), (30_000, 2))
  expect area(ring_of([(0, 0), (base, 0), (0, 1)])) == hundredths
}

test "a long side is rounded rightly, however near it is to a half" {
  // Its square is n * n + n, which is a quarter short of the square of n and a half.
  n = 1_000_000_000_000
  expect side_lengths(ring_of([(0, 0), (n, 1_000_000)]))[0] == n

  // This one is three quarters past the square of the half below n.
  expect side_lengths(ring_of([(0, 0), (n - 1, 1_000_000)]))[0] == n
}
