// A slow model of the rules, which calls none of the decoder. It keeps no state: for each shot, it
// searches the whole day for the messages that bear on it.

import math { pi }
import ./streams { correction, gon, metres }

pub type Small = Int where 0 <= it <= 399

pub table Name | spelling: Str {
  seven        | "7"
  padded       | "07"
  lettered     | "7A"
  eight        | "8"
}

pub type Fix = pole(Small) | rename(Name) | void

// A fix picks its ends from among the shots before it.
pub type Step =
  | units(is_feet: Bool)
  | move(east: Small, north: Small)
  | orient(Small)
  | pole(Small)
  | shoot(Name, circle: Small, zenith: Small, distance: Small)
  | fix(Fix, one_end: u8, other_end: u8)

fn picked_shot(before: [Step], pick: u8) -> Int? {
  shots = List.filled_by(before.size, i => i).filter(i => before[i] is :shoot(_, _, _, _))
  if shots.is_empty() { none } else { shots[Int(pick) % shots.size] }
}

fn cover(steps: [Step], at: Int) -> (Int, Int)? {
  :fix(fix, one_end, other_end) = steps[at] else return none
  one = try picked_shot(steps[..at], one_end)
  other = if fix is :rename(_) { one } else { try picked_shot(steps[..at], other_end) }
  (min(one, other), max(one, other))
}

fn last_move(steps: [Step], at: Int) -> Int? { steps[..at].find_last_where(s => s is :move(_, _)) }

// A direction with no station, or a fix with no shot, would be refused, and becomes a comment.
pub fn message(steps: [Step], at: Int) -> Text {
  match steps[at] {
    :units(is_feet) => "41NNNN+UNITS 42....+{if is_feet { "FT" } else { "M" }} 43....+GON"
    :move(east, north) => streams.station(east, north)
    :orient(bearing) => if last_move(steps, at) is none { "#" } else { streams.reference(bearing) }
    :pole(height) => streams.pole(height)
    :shoot(name, circle, zenith, distance) =>
      streams.shot(name.spelling, circle, distance, zenith).replace("31...0", "31....")
    :fix(fix, _, _) => {
      (first, last) = cover(steps, at) else return "#"
      match fix {
        :pole(height) => correction("FIXPOLE", first + 1, last + 1, metres(87, height))
        :rename(name) => correction("RENAME", first + 1, rest: "11....+{name.spelling}")
        :void => correction("VOID", first + 1, last + 1)
      }
    }
  }
}

fn direction(steps: [Step], at: Int) -> Int? {
  var found: Int? = none
  for i, step in steps {
    if step is :orient(bearing) and last_move(steps, i) == last_move(steps, at) {
      if i < at or found is none { found = bearing }
    }
  }

  found
}

fn millimetres(length: F64) -> Int { (length * 1000.0).round().to_int() else panic("it's small") }

fn coordinates(steps: [Step], at: Int, pole: Int?) -> List<Int> {
  :shoot(_, circle, zenith, distance) = steps[at] else panic("only shots are placed")
  some(:move(east, north)) = steps[..at].last_where(s => s is :move(_, _)) else return []
  bearing = direction(steps, at) else return []
  if distance == 0 { return [] }

  is_feet = steps[..at].last_where(s => s is :units(_)) is some(:units(true))
  slope = F64(distance) * if is_feet { 0.3048 } else { 1.0 }
  elevation = F64(100 - zenith) * pi / 200.0
  from_east = F64(100 - bearing - circle) * pi / 200.0
  var found: List<F64> = [
    F64(east) + slope * elevation.cos() * from_east.cos(),
    F64(north) + slope * elevation.cos() * from_east.sin(),
  ]
  if pole is some(height) { found.push(F64(50 + 2 - height) + slope * elevation.sin()) }
  found.map(length => millimetres(length))
}

// `millimetres` has the east, north and height, as far as they're known.
pub data Row { point: Text, named_at: Int, is_void: Bool, millimetres: List<Int> }

fn row(steps: [Step], at: Int) -> Row? {
  :shoot(name, _, _, _) = steps[at] else return none
  var point = name, named_at = at, is_void = false, pole: Int? = none
  for i, step in steps {
    if step is :pole(height) and i < at { pole = height }
    if step is :fix(fix, _, _) and cover(steps, i) is some((first, last)) and first <= at <= last {
      match fix {
        :pole(height) => pole = height
        :rename(other) => if other != point {
          point = other
          named_at = i
        }
        :void => is_void = true
      }
    }
  }

  Row {
    point: point.spelling,
    named_at,
    is_void,
    millimetres: if is_void { [] } else { coordinates(steps, at, pole) },
  }
}

pub fn rows(steps: [Step]) -> List<Row> {
  List.filled_by(steps.size, i => i).filter_map(at => row(steps, at))
}

pub fn Row.is_repeat(self, all: [Row]) -> Bool {
  not @is_void
    and all.any(other => other.point == @point and not other.is_void and other.named_at < @named_at)
}

pub fn Row.cells(self) -> Text {
  var text = copy @point
  for i in 0..3 {
    text.add("|")
    if @millimetres.get(i) is some(count) { text.add((F64(count) / 1000.0).to_fixed(3)) }
  }

  text
}

pub fn upload(all: [Row]) -> Text {
  var text = ""
  for at, wanted in all.filter(r => not r.millimetres.is_empty() and not r.is_repeat(all)) {
    text.add("11{(at + 1).zero_pad(4)}+{wanted.point}")
    for i, count in wanted.millimetres {
      text.add(" {81 + i}..10{if count < 0 { "-" } else { "+" }}{count.abs().zero_pad(8)}")
    }

    text.add("\r\n")
  }

  text
}
