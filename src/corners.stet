// What became of each shot, once the whole stream has been read.

import ./placing { Placement }
import ./survey { Shot, Survey }
import ./warnings { Warning }

pub data Corner {
  shot: read Shot,
  placement: Placement,
  repeats_line: Size?,   // where another corner got this point number first
  is_number_held: Bool,  // by this corner or any other
}

pub spec fn has_point_number(shot: Shot, point: Str) -> Bool {
  not shot.is_void and shot.reading is not none and shot.point.value == point
}

// Whether this shot has the number, and none got it earlier.
spec fn holds(shot: Shot, point: Str, shots: [Shot]) -> Bool {
  has_point_number(shot, point) and every other in shots {
    not has_point_number(other, point) or shot.point.line <= other.point.line
  }
}

// Gives the index of the shot that got each point number first, of those that still have it. It may
// have got it by a RENAME, so renaming an old shot can't take a newer one's number away.
fn find_holders(shots: [Shot]) -> Map<Text, Size> {
  claim every point, at in result { at < shots.size and holds(shots[at], point, shots) }
  claim every shot in shots {
    not has_point_number(shot, shot.point.value) or result.has(shot.point.value)
  }

  var holders = Map<Text, Size>()
  for at, shot in shots {
    if shot.is_void or shot.is_use() { continue }
    edit first = holders.get_or_insert(shot.point.value, at)
    if shot.point.line < shots[first].point.line { first = at }
  }

  holders
}

// Places a USE, given the shot that holds its number.
fn shared_from(holder: read Shot?) -> Placement {
  shot = holder else return :unplaced(:holder)
  some(:placed(position)) = placing.place(shot) else return :unplaced(:holder_place)
  :shared(position, shot.point.line)
}

fn repeated_line(shot: Shot, holder: read Shot?) -> Size? {
  if shot.is_void or shot.is_use() { return none }
  first_line = try holder?.point.line
  if first_line < shot.point.line { first_line } else { none }
}

fn corner_for(shot: Shot, shots: [Shot], holders: Map<Text, Size>) -> Corner {
  from shot

  holder: read Shot? = if holders.get(shot.point.value) is some(at) { shots[at] } else { none }
  Corner {
    shot,
    placement: placing.place(shot) else shared_from(holder),
    repeats_line: repeated_line(shot, holder),
    is_number_held: holder is not none,
  }
}

pub fn from_shots(shots: [Shot]) -> List<Corner> {
  // Every shot gets a corner of its own.
  claim result.size == shots.size
  claim every i, corner in result {
    corner.shot == shots[i]
      and (corner.placement is :void) == shots[i].is_void
      and if shots[i].reading is none {
        corner.placement is not :placed(_)
      } else {
        corner.placement == placing.place(shots[i])
      }
  }

  // It's marked as a repeat exactly when another had its number first.
  claim every i, shot in shots {
    (result[i].repeats_line is not none)
      == (has_point_number(shot, shot.point.value)
        and shots.any(
          other => has_point_number(other, shot.point.value) and other.point.line < shot.point.line
        ))
  }

  claim every i, shot in shots {
    result[i].is_number_held == shots.any(other => has_point_number(other, shot.point.value))
  }

  // A USE shares the corner that holds its number, and no other.
  claim every corner in result {
    if corner.placement is :shared(position, line) {
      any holder in shots {
        holds(holder, corner.shot.point.value, shots)
          and holder.point.line == line
          and placing.place(holder) == :placed(position)
      }
    }
  }

  // It's unplaced only if there's no such corner, or that one is unplaced.
  claim every corner in result {
    point = corner.shot.point.value
    if corner.shot.reading is none and corner.placement is :unplaced(_) {
      not shots.any(other => has_point_number(other, point)) or any holder in shots {
        holds(holder, point, shots) and placing.place(holder) is some(:unplaced(_))
      }
    }
  }

  holders = find_holders(shots)
  shots.map(shot => corner_for(shot, shots, holders))
}

pub fn repeat_warning(shot: Shot, first_line: Size) -> Warning {
  Warning {
    line: shot.source.line,
    text: "point {shot.point.value} repeats the number from line {first_line}, which keeps it",
    reach: :plots_using(shot.point.value),
  }
}

pub fn Corner.warnings(self) -> List<Warning> {
  claim result.is_empty() == (@placement is not :unplaced(_) and @repeats_line is none)

  // Neither warning hides the other.
  claim if @placement is :unplaced(_) and @repeats_line is not none { result.size == 2 }

  var warnings = List<Warning>()
  if @placement is :unplaced(lack) {
    text = "point {@shot.point.value} is unplaced: {lack.message}"
    warnings.push(Warning { line: @shot.source.line, text })
  }

  if @repeats_line is some(line) { warnings.push(repeat_warning(@shot, line)) }
  warnings
}

// Of any two corners that have one number, at least one is marked as a repeat, and so is warned of.
pub proof fn no_repeat_is_silent(survey: Survey, i: Size, j: Size) {
  require i < j < survey.shots.size
  require has_point_number(survey.shots[i], survey.shots[j].point.value)
  require has_point_number(survey.shots[j], survey.shots[i].point.value)

  claim if from_shots(survey.shots) returns found {
    found[i].repeats_line is not none or found[j].repeats_line is not none
  }
}
