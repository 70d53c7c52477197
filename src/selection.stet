// Picks out the lines to show: the whole day's, or just one plot's.

import ./survey { PlotMarker, Survey }

pub type Selection { job: read Survey, plot: Text? }

pub data NoPlot { name: Text }

pub NoPlot is Shown {
  fn text(self) -> LogLine { "the stream has no plot named {@name}" }
}

fn begins(marker: PlotMarker, plot: Str) -> Bool { marker.code is :begin(name) and name == plot }

pub fn Selection.new(job: Survey, plot: Text?) -> Selection {
  from job

  if plot is some(name) and not job.plot_markers.any(marker => begins(marker, name)) {
    fail NoPlot { name }
  }

  Selection { job, plot }
}

// A BEGIN counts from its own line, and a CLOSE from the next, so both are lines of their plot.
fn has_taken_effect(marker: PlotMarker, line: Size) -> Bool {
  if marker.code is :close { marker.line < line } else { marker.line <= line }
}

pub fn Selection.has(self, line: Size) -> Bool {
  plot = @plot else return true
  markers = @job.plot_markers
  passed = markers.partition_point(marker => has_taken_effect(marker, line))
  passed > 0 and begins(markers[passed - 1], plot)
}
