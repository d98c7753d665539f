// The command: reads the files that it's given, and prints the report.
import cli
import io
import system
import ./alignment
import ./ascii_grid
import ./grid { Frame, Grid }
import ./history { Earlier }
import ./inspection { Inputs, Verdict }
import ./plan
import ./report
import ./site
import ./units

// Checks a landfill's surveyed surface. Grids are Esri ASCII files, in meters.
data Options {
  survey: cli.File,         // the survey to check
  permit: cli.File,         // the permitted top surface
  site: cli.File,           // the site's limits, in JSON
  waste: List<cli.File>,    // an earlier survey of bare waste, to measure cover from
  earlier: List<cli.File>,  // any earlier survey, to show what has changed since
  svg: Bool,                // print a plan of the findings in place of the report
}

Options is cli.Cli {
  survey as "SURVEY"
  permit as "--permit GRID"
  site as "--site FILE"
  waste as "--waste GRID"
  earlier as "--earlier GRID"
}

data BadInput { message: Text }

fn read_text(file: cli.File) -> Text {
  io.read_text(file.path()) catch e { fail BadInput { message: "{e.unquoted()}" } }
}

fn bad_file(file: cli.File, reason: Str) -> BadInput {
  BadInput { message: "{file.text()}: {reason}" }
}

fn read_grid(file: cli.File) -> Grid {
  text = read_text(file)
  ascii_grid.parse(text) catch e { fail bad_file(file, e.message) }
}

fn read_aligned_grid(file: cli.File, survey: Frame) -> Grid {
  other = read_grid(file)
  if alignment.misfit(other.frame, survey) is some(misfit) {
    (its, surveys) = (units.describe(other.frame), units.describe(survey))
    fail bad_file(file, "it has {its}, but the survey has {surveys}, and {misfit.reason}")
  }

  other
}

// A waste or earlier survey is fitted before anything looks at it, so that its spikes don't depend
// on where its own edges are. One cell of padding does as well as any more, since it makes a gap of
// each edge that's inside the survey.
fn read_fitted_grid(file: cli.File, survey: Frame) -> Grid {
  other = read_aligned_grid(file, survey)
  window = alignment.window(other.frame, survey)
  alignment.fit(other, window)
}

fn read_inputs(options: Options) -> Inputs {
  site_text = read_text(options.site)
  limits = site.parse(site_text) catch e { fail bad_file(options.site, "{e}") }
  if not options.waste.is_empty() and not limits.can_check_cover() {
    fail bad_file(
      options.site,
      "with --waste, tolerance_cm must be less than min_cover_cm, or bare waste would pass",
    )
  }

  survey = read_grid(options.survey)
  permit = read_aligned_grid(options.permit, survey.frame)
  if permit.heights.all(top => top is none) {
    fail bad_file(options.permit, "no cell has a permitted height")
  }

  waste = options.waste.map(file => read_fitted_grid(file, survey.frame))
  earlier = options.earlier.map(file => {
    Earlier { name: file.text(), survey: read_fitted_grid(file, survey.frame) }
  })

  Inputs { survey, permit, limits, waste, earlier }
}

table exit_code(verdict: Verdict) -> u8 {
  :passed         => 0
  :violations     => 1
  :incomplete     => 3
  :may_hold_water => 3
}

fn report_error(message: Str) -> u8 {
  io.report(2, "landfill-check: {system.unquoted_line(message)}")
}

fn main() -> u8 {
  options = cli.read<Options>("landfill-check", reject_repeats: true) catch e {
    return cli.report(e)
  }

  inputs = read_inputs(options) catch e { return report_error(e.message) }
  outcome = inspection.run(inputs)
  output = if options.svg { plan.svg(inputs.survey, outcome) } else { report.text(outcome) }
  io.write_stdout(output) catch e {
    return report_error("the report is incomplete: {e.unquoted()}")
  }

  exit_code(outcome.verdict())
}
