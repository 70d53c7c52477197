// Finds each REF that disagrees with the direction that the shot before it was given.

import ./messages { Reference, Station }
import ./placing { zero_bearing }
import ./survey { Survey }
import ./units { full_turn }
import ./warnings { Warning }

const tolerance = full_turn / 8000  // 0.05 gon

// The angle between them is counted in whole steps, so that a float's error can't tip one of
// exactly 0.05 gon over.
fn disagree(one: Reference, other: Reference, station: Station) -> Bool {
  turn = units.nearest_angle(zero_bearing(one, station) - zero_bearing(other, station))
  min(turn, full_turn - turn) > tolerance
}

fn disagreement(line: Size, earlier_line: Size) -> Warning {
  Warning {
    line,
    text: "this REF disagrees with the one on line {earlier_line}, by more than 0.05 gon",
    reach: :every_plot,
  }
}

pub fn disagreements(survey: Survey) -> List<Warning> {
  claim every warning in result { warning.reach is :every_plot }

  var warnings = List<Warning>(), earlier_lines = Set<Size>()
  var last_shot: Size? = none, shots_seen = 0
  for later in survey.orientations {
    for at in shots_seen..later.shots_before {
      if not survey.shots[at].is_void and not survey.shots[at].is_use() { last_shot = at }
    }

    // The shot's direction may be this very REF's, or a FIXREF's, and then there's no earlier one.
    if last_shot is some(at)
        and survey.shots[at].settings.station == later.station
        and survey.shots[at].settings.reference is some(earlier)
        and earlier_lines.has(earlier.line)
        and disagree(earlier.value, later.reference.value, later.station.value) {
      warnings.push(disagreement(later.reference.line, earlier.line))
    }

    shots_seen = later.shots_before
    earlier_lines.add(later.reference.line)
  }

  warnings
}
