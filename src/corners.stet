// What became of each shot, once the whole stream has been read.

import ./placing { Placement }
import ./survey { Shot }

pub data Corner { shot: read Shot, placement: Placement }

// Something that the team should look at, though the output is still written.
pub data Warning { line: Size, text: Text }

pub fn from_shots(shots: [Shot]) -> List<Corner> {
  shots.map(shot => Corner { shot, placement: placing.place(shot) })
}

pub fn Corner.warnings(self) -> List<Warning> {
  point = @shot.point.value
  var found = List<Warning>()
  if @placement is :unplaced(lack) {
    found.push(Warning {
      line: @shot.source.line,
      text: "point {point} is unplaced: {lack.message}",
    })
  }

  found
}
