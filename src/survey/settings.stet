// Follows the settings: the units, the station, its reference direction and the pole height.

part of survey

pub data Settings {
  units: Sourced<Units>? = none,
  station: Sourced<Station>? = none,
  reference: Sourced<Reference>? = none,
  pole: Sourced<Length>? = none,
}

// Tells one setting-up of the instrument from another. It's 0 before the first.
fn Settings.setup(self) -> Size { @station?.line else 0 }

// A REF, kept for comparing with the others at its station.
pub data Orientation {
  reference: Sourced<Reference>,
  station: Sourced<Station>,
  shots_before: Size,
}

fn Survey.move_to(edit self, station: Sourced<Station>) {
  require station.line > @settings.setup()

  @settings.station = station
  @settings.reference = none
  @setup_start = @shots.size
}

// One coordinate that's sent in two units differs by their rounding, which is under a millimetre.
fn is_same_coordinate(one: Metres, other: Metres) -> Bool { -0.001 < one - other < 0.001 }

fn check_reference(reference: Reference, station: Station?) {
  from = station else fail Refusal.no_station
  if reference.target is :mark(east, north)
      and is_same_coordinate(east, from.east)
      and is_same_coordinate(north, from.north) {
    fail Refusal.mark_at_station
  }
}

fn Survey.orient(edit self, reference: Sourced<Reference>) {
  require reference.line > @settings.setup()

  // It reaches the shots that were waiting at this station, and no others.
  claim @shots.size == old @shots.size
  claim every i, before in old @shots {
    if succeeds and is_waiting(before, @settings) {
      @shots[i] == Shot { ..before, settings: Settings { ..before.settings, reference } }
    } else {
      @shots[i] == before
    }
  }

  station = @settings.station else fail Refusal.no_station
  check_reference(reference.value, station.value)
  @orientations.push(Orientation { reference, station, shots_before: @shots.size })
  if @settings.reference is none {
    for i in @setup_start..@shots.size {
      if @shots[i].settings.reference is none { @shots[i].settings.reference = reference }
    }
  }

  @settings.reference = reference
}

// The rest is what the claims check this code against.

spec fn has_no_stale_direction(settings: Settings) -> Bool {
  if settings.reference is some(reference) { settings.setup() < reference.line } else { true }
}

spec fn gives_direction(reference: Reference, settings: Settings) -> Bool {
  station = settings.station?.value else return false
  :mark(east, north) = reference.target else return true
  millimetre = 1_000_000
  (east.units - station.east.units).abs() >= millimetre
    or (north.units - station.north.units).abs() >= millimetre
}

spec fn is_waiting(shot: Shot, in_force: Settings) -> Bool {
  shot.settings.reference is none and shot.settings.setup() == in_force.setup()
}

// A message replaces the setting that it gives. The others stay, but a move ends the direction.
spec fn settings_after(before: Settings, line: Size, message: Message) -> Settings {
  match message {
    :units(value) => Settings { ..before, units: Sourced { value, line } }
    :station(value) => Settings { ..before, station: Sourced { value, line }, reference: none }
    :reference(value) => Settings { ..before, reference: Sourced { value, line } }
    :pole(value) | :shot(_, _, some(value)) => Settings { ..before, pole: Sourced { value, line } }
    :shot(_, _, none) | :use(_) | :correction(_) | :plot(_) => before
  }
}
