// Turns one shot into coordinates. Bearings run clockwise from north, and zenith angles down from
// straight up.

import ./messages { Reference, Station, Target }
import ./survey { Shot }
import ./units { Length, Metres, radians }

// Metres, to the millimetre.
pub type Coordinate = Decimal(3)

pub data Position { east: Coordinate, north: Coordinate, height: Coordinate? }

pub table Lack | message: Str {
  station      | "no station came before it"
  reference    | "no reference direction was recorded at its station"
  distance     | "its distance wasn't measured"
  holder       | "no corner has that number"
  holder_place | "the corner that has that number is unplaced"
}

pub type Placement =
  | placed(Position)
  | shared(Position, line: Size)  // from the corner that got the number on that line
  | unplaced(Lack)
  | void

pub fn Placement.position(self) -> Position? {
  if self is :placed(position) | :shared(position, _) { position } else { none }
}

fn bearing_to(target: Target, station: Station) -> F64 {
  match target {
    :bearing(angle) => radians(angle)
    :mark(east, north) => F64(east - station.east).atan2(F64(north - station.north))
  }
}

// The bearing that a direction gives the circle's zero, in radians.
pub fn zero_bearing(reference: Reference, station: Station) -> F64 {
  bearing_to(reference.target, station) - radians(reference.circle)
}

// Only the offset is a float, so a large grid coordinate costs no precision.
fn coordinate(origin: Metres, offset: F64) -> Coordinate {
  step = Metres.from_float(offset, :half_even) else panic("an offset is no longer than its shot")
  Coordinate.from_decimal(origin + step, :half_even) else panic("fewer places always fit")
}

fn ground_height(station: Station, pole: Length?, rise: F64) -> Coordinate? {
  coordinate((try station.height) + (try station.instrument_height) - (try pole), rise)
}

// Gives none for a USE that isn't void, since that depends on the corner that holds its number.
pub fn place(shot: Shot) -> Placement? {
  claim (result is none) == (shot.reading is none and not shot.is_void)
  claim (result is some(:placed(_)))
    == (shot.settings.station is not none
      and shot.settings.reference is not none
      and shot.reading is some(measured)
      and measured.distance != 0
      and not shot.is_void)
  claim (result is some(:void)) == shot.is_void
  claim result is not some(:shared(_, _))

  // A height that wasn't given is never taken for zero.
  claim if result is some(:placed(position)) {
    (position.height is not none)
      == (shot.settings.station?.value.height is not none
        and shot.settings.station?.value.instrument_height is not none
        and shot.settings.pole is not none)
  }

  if shot.is_void { return :void }
  reading = try shot.reading
  station = shot.settings.station?.value else return :unplaced(:station)
  reference = shot.settings.reference?.value else return :unplaced(:reference)
  if reading.distance == 0 { return :unplaced(:distance) }

  bearing =
    bearing_to(reference.target, station) + radians(reading.circle) - radians(reference.circle)

  // With the telescope turned over, this is negative and the circle reads half a turn further on.
  // The two cancel.
  level_distance = F64(reading.distance) * radians(reading.zenith).sin()
  rise = F64(reading.distance) * radians(reading.zenith).cos()
  :placed(Position {
    east: coordinate(station.east, level_distance * bearing.sin()),
    north: coordinate(station.north, level_distance * bearing.cos()),
    height: ground_height(station, shot.settings.pole?.value, rise),
  })
}
