// What a warning is, and which of the day's are printed, in what order. A warning about a corner,
// an outline or a REF is worded beside the rule that finds it.

import ./corners { Corner }
import ./outlines { Outlines }
import ./references
import ./selection { Selection }
import ./survey { Break, Survey }

// Which plots a warning bears on, besides the one on whose line it's printed.
pub type Reach = no_other | plots_using(point: Text) | plot(Text) | every_plot

// Something that the team should look at, though the output is still written.
pub data Warning { line: Size, text: Text, reach: Reach = :no_other }

// It bears on every plot, since a lost line may have been any plot's station or a correction to it.
fn break_warning(step: Break) -> Warning {
  advice = "check for lost or resent lines, or a new job"
  Warning {
    line: step.line,
    text: "message {step.number} follows message {step.previous}: {advice}",
    reach: :every_plot,
  }
}

fn shown_in_line_order(take all: List<Warning>, shown: Selection) -> List<Warning> {
  // No warning of the chosen plot is hidden.
  claim every warning in old all {
    if shown.shows(warning) { result.has(warning) }
  }

  // The rest of the day's are left out.
  claim every warning in result { shown.shows(warning) }

  all.retain(warning => shown.shows(warning))
  all.sort_by(warning => warning.line)
  all
}

pub fn to_print(
  survey: Survey,
  found: [Corner],
  plots: Outlines,
  shown: Selection,
) -> List<Warning> {
  proved require shown.is_from(survey)

  // No break is hidden, and nor is any disagreement between two REFs.
  claim every step in survey.breaks { result.has(break_warning(step)) }
  claim every warning in references.disagreements(survey) { result.has(warning) }

  // Nor is a repeat of a number that the plot uses, wherever it was shot.
  claim every repeat in found {
    point = repeat.shot.point.value
    if repeat.repeats_line is some(first)
        and survey.shots.any(
          row => row.point.value == point and not row.is_void and shown.has(row.source.line)
        ) {
      result.has(corners.repeat_warning(repeat.shot, first))
    }
  }

  // The sort is stable, so this is also the order of the warnings on one line.
  all = survey.breaks.map(break_warning)
    + found.flat_map(corner => corner.warnings())
    + plots.warnings(survey.plot_markers, found)
    + references.disagreements(survey)
  prove every repeat in found {
    if repeat.repeats_line is some(first) { all.has(corners.repeat_warning(repeat.shot, first)) }
  }

  shown_in_line_order(all, shown)
}
