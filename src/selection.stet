// Picks out the lines to show: the whole day's, or just one plot's.

import ./survey { PlotMarker, Survey }

pub type Selection { pub readonly job: read Survey, plot: Text? }

pub data NoPlot { name: Text }

pub NoPlot is Shown {
  fn text(self) -> LogLine { "the stream has no plot named {@name}" }
}

fn begins(marker: PlotMarker, plot: Str) -> Bool { marker.code is :begin(name) and name == plot }

pub fn Selection.new(job: Survey, plot: Text?) -> Selection {
  from job

  // A name is refused just when no BEGIN has its exact text.
  claim fails
    == (plot is some(name) and every marker in job.plot_markers { marker.code != :begin(name) })
  claim if succeeds { result.job == job and result.plot == plot }

  if plot is some(name) and not job.plot_markers.any(marker => begins(marker, name)) {
    fail NoPlot { name }
  }

  Selection { job, plot }
}

// A BEGIN counts from its own line, and a CLOSE from the next, so both are lines of their plot.
fn has_taken_effect(marker: PlotMarker, line: Size) -> Bool {
  if marker.code is :close { marker.line < line } else { marker.line <= line }
}

// A plot's lines run from its BEGIN to its CLOSE. If it's never closed, they stop before the next
// BEGIN, or at the end of the stream.
spec fn is_line_of(plot: Text, markers: [PlotMarker], line: Size) -> Bool {
  any i in 0..markers.size {
    markers[i].code == :begin(plot)
      and markers[i].line <= line
      and (i + 1 == markers.size
        or line < markers[i + 1].line
        or (line == markers[i + 1].line and markers[i + 1].code is :close))
  }
}

pub fn Selection.has(self, line: Size) -> Bool {
  claim result == if @plot is some(name) { is_line_of(name, @job.plot_markers, line) } else { true }

  plot = @plot else return true
  markers = @job.plot_markers
  passed = markers.partition_point(marker => has_taken_effect(marker, line))
  passed > 0 and begins(markers[passed - 1], plot)
}
