// Reads lengths and angles in any of the instrument's units, without rounding.

import math { tau }
import ./words { Block, Index }

pub type Metres = Decimal(9)

// This is far beyond any map grid, and leaves room to add several lengths up.
pub type Length = Metres where -1_000_000_000 <= it <= 1_000_000_000

// The last digit of every angle unit is a whole number of these steps.
pub const full_turn = 25_920_000_000
pub type Angle = Int where 0 <= it <= full_turn

pub fn radians(angle: Angle) -> F64 { F64(angle) / F64(full_turn) * tau }

// Whole turns are left out.
pub fn nearest_angle(in_radians: F64) -> Angle {
  steps =
    (in_radians / tau * F64(full_turn)).round().to_int() else panic("it's a few turns at most")
  steps.floor_mod(full_turn)
}

// `digit` is how a word names the unit by itself.
pub table LengthUnit | keyword: Str | digit: u8 {
  metres             | "M"          | '0'
  feet               | "FT"         | '1'
}

pub table AngleUnit | keyword: Str | digit: u8 {
  gon               | "GON"        | '2'
  degrees           | "DEG"        | '3'
  sexagesimal       | "DMS"        | '4'
  mil               | "MIL"        | '5'
}

// The units of the words that don't name their own.
pub data Units { length: LengthUnit, angle: AngleUnit }

pub table Fault | message: LogLine {
  no_unit       | "has no unit, and no UNITS message came before it"
  not_a_length  | "doesn't have a unit of length"
  not_an_angle  | "doesn't have a unit of angle"
  out_of_range  | "is out of range"
}

pub data ValueError { index: Index, fault: Fault }

pub ValueError is Shown {
  fn text(self) -> LogLine { "word {@index} {@fault.message}" }
}

table nanometres_per_count(unit: u8) -> Int? {
  '0'  => 1_000_000  // 0.001 m
  '1'  => 304_800    // 0.001 ft
  '6'  => 100_000    // 0.0001 m
  '7'  => 30_480     // 0.0001 ft
  '8'  => 10_000     // 0.00001 m
  else => none
}

table counts_per_turn(unit: AngleUnit) -> Int {
  :gon         => 400 * 100_000
  :degrees     => 360 * 100_000
  :sexagesimal => 360 * 60 * 60 * 10
  :mil         => 6400 * 10_000
}

fn unit_digit(block: Block, index: Index, in_force: u8?) -> u8 {
  own = block.word(index).unit
  if own != '.' { return own }
  in_force else fail ValueError { index, fault: :no_unit }
}

// Whether word `index` gives this length, by the table of units in README.md.
pub spec fn is_length(block: Block, index: Index, units: Units?, length: Length) -> Bool {
  metre = 1_000_000_000
  foot = 304_800_000
  block.word(index) returns word
    and block.integer(index) returns count
    and match (word.unit, units?.length) {
      ('0', _) | ('.', some(:metres)) => length.units * 1000 == count * metre
      ('6', _) => length.units * 10_000 == count * metre
      ('8', _) => length.units * 100_000 == count * metre
      ('1', _) | ('.', some(:feet)) => length.units * 1000 == count * foot
      ('7', _) => length.units * 10_000 == count * foot
      else => false
    }
}

pub fn read_length(block: Block, index: Index, units: Units?) -> Length {
  claim if succeeds { is_length(block, index, units, result) }

  digit = unit_digit(block, index, units?.length.digit)
  scale = nanometres_per_count(digit) else fail ValueError { index, fault: :not_a_length }
  out_of_range = ValueError { index, fault: :out_of_range }
  nanometres = block.integer(index).checked_mul(scale) else fail out_of_range
  Length.of(Metres.units(nanometres)) else fail out_of_range
}

// Reads the digits DDDMMSSs.
fn tenths_of_seconds(digits: Int) -> Int? {
  minutes = digits / 1000 % 100
  tenths = digits % 1000
  if minutes >= 60 or tenths >= 600 { return none }
  (digits / 100_000 * 60 + minutes) * 600 + tenths
}

// The same for an angle.
pub spec fn is_angle(block: Block, index: Index, units: Units?, angle: Angle) -> Bool {
  block.word(index) returns word
    and block.integer(index) returns count
    and match (word.unit, units?.angle) {
      ('2', _) | ('.', some(:gon)) => angle * 400 * 100_000 == count * full_turn
      ('3', _) | ('.', some(:degrees)) => angle * 360 * 100_000 == count * full_turn
      ('5', _) | ('.', some(:mil)) => angle * 6400 * 10_000 == count * full_turn
      ('4', _) | ('.', some(:sexagesimal)) => {
        (degrees, minutes, tenths) = (count / 100_000, count % 100_000 / 1000, count % 1000)
        minutes < 60
          and tenths < 600
          and angle * 360 * 36_000 == (degrees * 36_000 + minutes * 600 + tenths) * full_turn
      }
      else => false
    }
}

pub fn read_angle(block: Block, index: Index, units: Units?) -> Angle {
  claim if succeeds { is_angle(block, index, units, result) }

  digit = unit_digit(block, index, units?.angle.digit)
  unit = AngleUnit.all.first_where(known => known.digit == digit)
    else fail ValueError { index, fault: :not_an_angle }

  out_of_range = ValueError { index, fault: :out_of_range }
  var count = block.integer(index)
  if unit is :sexagesimal { count = tenths_of_seconds(count) else fail out_of_range }
  if not 0 <= count <= counts_per_turn(unit) { fail out_of_range }
  count * (full_turn / counts_per_turn(unit))
}

claim every unit: AngleUnit { full_turn % counts_per_turn(unit) == 0 }
