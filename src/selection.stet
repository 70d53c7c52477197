// Picks out the lines and warnings to show: the whole day's, or just one plot's.

import ./survey { PlotMarker, Survey }
import ./warnings { Warning }

pub type Selection { survey: read Survey, plot: Text?, points: Set<Text> }
  // `points` has the numbers on the chosen plot's rows that aren't void, and no others.
  claim if @plot is some(name) {
    every point: Text { @points.has(point) == uses_number(name, @survey, point) }
  }

pub spec fn Selection.is_from(self, survey: Survey) -> Bool { @survey == survey }

pub data NoPlot { name: Text }

pub NoPlot is Shown {
  fn text(self) -> LogLine { "the stream has no plot named {@name}" }
}

fn begins(marker: PlotMarker, plot: Str) -> Bool { marker.code is :begin(name) and name == plot }

pub fn Selection.new(survey: Survey, plot: Text?) -> Selection {
  from survey

  // A name is refused just when no BEGIN has its exact text.
  claim fails
    == (plot is some(name) and every marker in survey.plot_markers { marker.code != :begin(name) })
  claim if succeeds { result.is_from(survey) and result.plot == plot }

  var points = Set<Text>()
  if plot is some(name) {
    if not survey.plot_markers.any(marker => begins(marker, name)) { fail NoPlot { name } }
    for shot in survey.shots {
      if not shot.is_void and has_line(name, survey, shot.source.line) {
        points.add(shot.point.value)
      }
    }
  }

  Selection { survey, plot, points }
}

// A BEGIN counts from its own line, and a CLOSE from the next, so both are lines of their plot.
fn has_taken_effect(marker: PlotMarker, line: Size) -> Bool {
  if marker.code is :close { marker.line < line } else { marker.line <= line }
}

// A plot's lines run from its BEGIN to its CLOSE. If it's never closed, they stop before the next
// BEGIN, or at the end of the stream.
spec fn is_line_of(plot: Text, markers: [PlotMarker], line: Size) -> Bool {
  any i in 0..markers.size {
    markers[i].code == :begin(plot)
      and markers[i].line <= line
      and (i + 1 == markers.size
        or line < markers[i + 1].line
        or (line == markers[i + 1].line and markers[i + 1].code is :close))
  }
}

spec fn uses_number(plot: Text, survey: Survey, point: Text) -> Bool {
  any shot in survey.shots {
    shot.point.value == point
      and not shot.is_void
      and is_line_of(plot, survey.plot_markers, shot.source.line)
  }
}

fn has_line(plot: Text, survey: Survey, line: Size) -> Bool {
  claim result == is_line_of(plot, survey.plot_markers, line)

  markers = survey.plot_markers
  passed = markers.partition_point(marker => has_taken_effect(marker, line))
  passed > 0 and begins(markers[passed - 1], plot)
}

pub fn Selection.has(self, line: Size) -> Bool {
  claim result
    == if @plot is some(name) { is_line_of(name, @survey.plot_markers, line) } else { true }

  plot = @plot else return true
  has_line(plot, @survey, line)
}

pub fn Selection.shows(self, warning: Warning) -> Bool {
  // Whatever is on the plot's lines is shown. From elsewhere, a warning has to bear on the plot.
  claim if @has(warning.line) { result }
  claim if not @has(warning.line) and @plot is some(name) {
    result
      == (warning.reach is :every_plot
        or warning.reach == :plot(name)
        or (warning.reach is :plots_using(point) and uses_number(name, @survey, point)))
  }

  reaches_plot = match warning.reach {
    :no_other => false
    :plots_using(point) => @points.has(point)
    :plot(name) => @plot == name
    :every_plot => true
  }

  reaches_plot or @has(warning.line)
}
