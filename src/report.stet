// An assessment in words, for the terminal and for the plot's heading.
import ./assessment { Assessment }
import ./trials

pub fn headline(assessment: Assessment) -> Text {
  match assessment.verdict {
    :picked(trial, _) => "Picked {trials.label(trial.density)} kg/m³"
    :too_flat(_) => "No density picked: the minimum is too shallow to trust"
    :no_trial_near(_) => "No density picked: no trial is near the minimum"
    :too_few_stations => "No density picked: there are too few stations"
    :level_ground => "No density picked: the ground is level"
    :even_slope => "No density picked: the ground is an even slope"
  }
}

fn reason(assessment: Assessment) -> Text {
  tolerance = "the tolerance of {trials.label(assessment.tolerance)} kg/m³"
  fewest = if assessment.trend is some(:fitted) { "seven" } else { "six" }
  match assessment.verdict {
    :picked(trial, minimum) => "Its correlation is {trial.correlation}. The flatness, {minimum.flatness} kg/m³, is within {tolerance}."
    :too_flat(minimum) => "The flatness, {minimum.flatness} kg/m³, exceeds {tolerance}."
    :no_trial_near(minimum) =>
      "The correlation is least at {minimum.density} kg/m³, and no trial is within {tolerance}."
    :too_few_stations => "It takes at least {fewest} to tell how sharp the minimum is."
    :level_ground => "Every density gives the same profile."
    :even_slope => "A fitted trend hides the density. Give the trend as a number."
  }
}

fn trend_removed(assessment: Assessment) -> Text? {
  claim (result is none) == (assessment.trend is none)

  trend = try assessment.trend
  if trend is :given(_) { return "Trend removed: {trend} mGal/km, as given." }

  gradient = assessment.fitted_gradient else return "Trend removed: fitted at each density."
  "Trend removed: {gradient} mGal/km, fitted at the picked density."
}

fn missed_minimum_warning(assessment: Assessment) -> Text? {
  claim (result is none) == (assessment.missed_minimum is none)

  density = try assessment.missed_minimum
  "Warning: the correlation is least at {density} kg/m³, which is outside the trials."
}

fn trend_advice(assessment: Assessment) -> Text? {
  claim (result is none) == (assessment.advice is none)

  match try assessment.advice {
    :fit_disagrees(density) =>
      "Warning: with --trend fit, the correlation is least at {density} kg/m³."
    :fit_cannot_check => "Warning: a fit can't check this pick for a regional trend."
    :try_fit => "Try --trend fit."
  }
}

// The plot gives each line the class of this name, which style.html has to have.
pub type Style = headline | reason | warning

pub data Line { style: Style, words: Text }

// The verdict and all that goes with it. These end the report, and head the plot.
pub fn closing_lines(assessment: Assessment) -> List<Line> {
  lines: List<(Style, Text?)> = [
    (:headline, headline(assessment)),
    (:reason, reason(assessment)),
    (:reason, trend_removed(assessment)),
    (:warning, missed_minimum_warning(assessment)),
    (:warning, trend_advice(assessment)),
  ]
  lines.filter_map(((style, words)) => Line { style, words: try words })
}

// A table of the trials, and then the verdict.
pub fn text(assessment: Assessment) -> Text {
  var width = "density".size
  for trial in assessment.trials { width = max(width, trials.label(trial.density).size) }

  var output = "density".pad_start(width) + "  correlation\n"
  for trial in assessment.trials {
    density = trials.label(trial.density).pad_start(width)
    correlation = trial.correlation.text().pad_start(11)
    mark = if assessment.picked_density() == trial.density { "  <- picked" } else { "" }
    output.add("{density}  {correlation}{mark}\n")
  }

  output.add("\n")
  for line in closing_lines(assessment) { output.add("{line.words}\n") }
  output
}
