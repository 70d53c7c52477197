// Turns generated steps into a day's messages, and writes them as the instrument would. It calls
// none of the decoder.

import math { pi }

pub type Small = Int where 0 <= it <= 399

// With so few, names often repeat.
pub table Name | spelling: Str {
  seven        | "7"
  padded       | "07"
  lettered     | "7A"
  eight        | "8"
}

pub table LengthUnit | digit: Str | nanometres: Int {
  metre_3            | "0"        | 1_000_000
  metre_4            | "6"        | 100_000
  metre_5            | "8"        | 10_000
  foot_3             | "1"        | 304_800
  foot_4             | "7"        | 30_480
}

pub table AngleUnit | digit: Str | keyword: Str {
  gon               | "2"        | "GON"
  degrees           | "3"        | "DEG"
  dms               | "4"        | "DMS"
  mil               | "5"        | "MIL"
}

pub data Units { is_feet: Bool, angle: AngleUnit }

// One with no unit is left to UNITS. Until there's been one, it's sent in metres or gon.
pub data Length { size: Small, is_negative: Bool = false, unit: LengthUnit? = none }
pub data Angle { size: Small, unit: AngleUnit? = none }

fn Length.unit_in(self, units: Units?) -> LengthUnit {
  @unit else if units?.is_feet == true { LengthUnit.foot_3 } else { LengthUnit.metre_3 }
}

fn Length.digits(self) -> Int { @size * 1237 }

pub fn Length.nanometres(self, units: Units?) -> Int {
  @digits() * @unit_in(units).nanometres * if @is_negative { -1 } else { 1 }
}

fn Length.word(self, index: Int, units: Units?) -> Text {
  digit = if @unit is none and units is not none { "." } else { @unit_in(units).digit }
  " {index}...{digit}{if @is_negative { "-" } else { "+" }}{@digits().zero_pad(8)}"
}

fn Angle.unit_in(self, units: Units?) -> AngleUnit { @unit else units?.angle else AngleUnit.gon }

// Gives its digits, and the share of a half turn that they stand for.
fn Angle.sent(self, units: Units?) -> (Int, F64) {
  match @unit_in(units) {
    :gon => (@size * 100_003, F64(@size) * 1.00003 / 200.0)
    :degrees => (@size * 90_001, F64(@size) * 0.90001 / 180.0)
    :mil => (@size * 160_007, F64(@size) * 16.0007 / 3200.0)
    :dms => {
      (degrees, minutes, tenths) = (@size * 9 / 10, @size % 60, @size * 7 % 600)
      share = (F64(degrees) + F64(minutes) / 60.0 + F64(tenths) / 36_000.0) / 180.0
      (degrees * 100_000 + minutes * 1000 + tenths, share)
    }
  }
}

pub fn Angle.radians(self, units: Units?) -> F64 { @sent(units).1 * pi }

fn Angle.word(self, index: Int, units: Units?) -> Text {
  digit = if @unit is none and units is not none { "." } else { @unit_in(units).digit }
  " {index}...{digit}+{@sent(units).0.zero_pad(8)}"
}

pub data Place { east: Length, north: Length, height: Length?, instrument: Length? }
pub type Target = bearing(Angle) | mark(east: Length, north: Length)
pub data Direction { circle: Angle, target: Target }
pub data Sight { name: Name, circle: Angle, zenith: Angle, distance: Length, pole: Length? }
pub type Fix = pole(Length) | direction(Direction) | rename(Name) | void

// A message number from 9998 round to 3.
pub type NearZero = Int where -2 <= it <= 3

// What happens to the message numbers at a comment.
pub type Jump = new_job | repeat_last | lose_one | near_the_end | to(NearZero)

// In a generated step, a fix's ends pick from the shots and USEs before it. In a day, they're
// message numbers.
pub type Step =
  | units(Units)
  | move(Place)
  | orient(Direction)
  | pole(Length)
  | shoot(Sight)
  | use(Name)
  | fix(Fix, first: Int, last: Int)
  | begin(Name)
  | close
  | comment(Jump?)

pub fn Step.has_row(self) -> Bool { self is :shoot(_) | :use(_) }

pub data Line { number: Int, step: Step }

fn with_ends(fix: Fix, one: Int, other: Int, before: [Line]) -> Step {
  shots = before.filter(line => line.step.has_row())
  if shots.is_empty() { return :fix(fix, 1, 1) }

  picks = [one, if fix is :rename(_) { one } else { other }].map(n => n.floor_mod(shots.size))
  :fix(fix, shots[min(picks[0], picks[1])].number, shots[max(picks[0], picks[1])].number)
}

pub fn from_steps(steps: [Step]) -> List<Line> {
  var day = List<Line>(), next = 1
  for step in steps {
    sent: Step = match step {
      :fix(fix, one, other) => with_ends(fix, one, other, day)
      :shoot(sight) =>
        :shoot(Sight { ..sight, distance: Length { ..sight.distance, is_negative: false } })
      else => step
    }

    day.push(Line { number: next.floor_mod(10_000), step: sent })
    next = match step {
      :comment(none) => next
      :comment(some(:new_job)) => 1
      :comment(some(:repeat_last)) => next - 1
      :comment(some(:near_the_end)) => 9998
      :comment(some(:to(number))) => number
      else => next + 1
    }
  }

  day
}

pub fn units_at(day: [Line], at: Int) -> Units? {
  for line in reverse day[..at] {
    if line.step is :units(units) { return units }
  }

  none
}

fn optional_word(length: Length?, index: Int, units: Units?) -> Text {
  length.map(known => known.word(index, units)) else ""
}

fn Direction.words(self, units: Units?) -> Text {
  @circle.word(21, units) + match @target {
    :bearing(bearing) => bearing.word(44, units)
    :mark(east, north) => east.word(81, units) + north.word(82, units)
  }
}

pub fn message(day: [Line], at: Int) -> Text {
  units = units_at(day, at)
  number = day[at].number.zero_pad(4)
  match day[at].step {
    :units(set) =>
      "41{number}+UNITS 42....+{if set.is_feet { "FT" } else { "M" }} 43....+{set.angle.keyword}"
    :move(place) => "11{number}+7"
      + place.east.word(84, units)
      + place.north.word(85, units)
      + optional_word(place.height, 86, units)
      + optional_word(place.instrument, 88, units)
    :orient(direction) => "41{number}+REF{direction.words(units)}"
    :pole(height) => "41{number}+POLE{height.word(87, units)}"
    :shoot(sight) => "11{number}+{sight.name.spelling}"
      + sight.circle.word(21, units)
      + sight.zenith.word(22, units)
      + sight.distance.word(31, units)
      + optional_word(sight.pole, 87, units)
    :fix(fix, first, last) => {
      ends = "42....+{first.zero_pad(8)}"
        + if last == first { "" } else { " 43....+{last.zero_pad(8)}" }
      match fix {
        :pole(height) => "41{number}+FIXPOLE {ends}{height.word(87, units)}"
        :direction(direction) => "41{number}+FIXREF {ends}{direction.words(units)}"
        :rename(name) => "41{number}+RENAME {ends} 11....+{name.spelling}"
        :void => "41{number}+VOID {ends}"
      }
    }
    :use(name) => "41{number}+USE 11....+{name.spelling}"
    :begin(plot) => "41{number}+BEGIN 42....+{plot.spelling}"
    :close => "41{number}+CLOSE"
    :comment(_) => "# left out"
  }
}

pub fn stream(day: [Line]) -> Text {
  List.filled_by(day.size, at => message(day, at) + "\n").join("")
}
