// A slow model of the geometry, which calls none of the decoder. It solves for where each two sides
// meet. A spot is an east and a north, in millimetres.

pub type Spot = (Int, Int)

fn way(start: Spot, end: Spot) -> Spot { (end.0 - start.0, end.1 - start.1) }
fn cross(a: Spot, b: Spot) -> Int { a.0 * b.1 - a.1 * b.0 }
fn dot(a: Spot, b: Spot) -> Int { a.0 * b.0 + a.1 * b.1 }

pub fn distance(a: Spot, b: Spot) -> F64 { F64(dot(way(a, b), way(a, b))).sqrt() }

fn sides(spots: [Spot]) -> List<(Spot, Spot)> {
  List.filled_by(spots.size, at => (spots[at], spots[(at + 1) % spots.size]))
}

// Gives 2 for a whole stretch. Both sides must have a length.
fn points_in_common(one: (Spot, Spot), other: (Spot, Spot)) -> Int {
  (along, across, between) = (way(one.0, one.1), way(other.0, other.1), way(one.0, other.0))
  whole = cross(along, across)
  if whole != 0 {
    shares = [cross(between, across), cross(between, along)]
    return if shares.all(share => 0 <= share * whole.sign() <= whole.abs()) { 1 } else { 0 }
  }

  if cross(between, along) != 0 { return 0 }
  (first, last) = (dot(between, along), dot(way(one.0, other.1), along))
  overlap = min(max(first, last), dot(along, along)) - max(min(first, last), 0)
  overlap.sign() + 1
}

// Adds up the strip between each side and the east axis.
fn twice_area(spots: [Spot]) -> Int {
  sides(spots).sum(((a, b)) => (b.0 - a.0) * (a.1 + b.1)).abs()
}

pub fn is_crossed(spots: [Spot]) -> Bool {
  if twice_area(spots) == 0 or Set.of(spots).size < spots.size { return true }

  all = sides(spots)
  for j in 0..all.size {
    for i in 0..j {
      allowed = if j - i == 1 or j - i == all.size - 1 { 1 } else { 0 }
      if points_in_common(all[i], all[j]) > allowed { return true }
    }
  }

  false
}

pub fn lengths(spots: [Spot]) -> List<Int> {
  sides(spots).map(((a, b)) => distance(a, b).round().to_int() else panic("it's small"))
}

// In hundredths of a square metre.
pub fn area(spots: [Spot]) -> Int {
  (below, rest) = (twice_area(spots) / 20_000, twice_area(spots) % 20_000)
  if rest > 10_000 or (rest == 10_000 and below % 2 == 1) { below + 1 } else { below }
}
