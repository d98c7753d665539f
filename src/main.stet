// The command: reads the files that it's given, and prints the report.
import cli
import io
import system
import ./ascii_grid
import ./grid { Grid }

// Checks a landfill's surveyed surface. Grids are Esri ASCII files, in meters.
data Options { survey: cli.File }

Options is cli.Cli { survey as "SURVEY" }

data BadInput { message: Text }

fn read_text(file: cli.File) -> Text {
  io.read_text(file.path()) catch e { fail BadInput { message: "{e.unquoted()}" } }
}

fn bad_file(file: cli.File, reason: Str) -> BadInput {
  BadInput { message: "{file.text()}: {reason}" }
}

fn read_grid(file: cli.File) -> Grid {
  text = read_text(file)
  ascii_grid.parse(text) catch e { fail bad_file(file, e.message) }
}

fn main() -> u8 {
  options = cli.read<Options>("landfill-check") catch e { return cli.report(e) }
  survey = read_grid(options.survey) catch e {
    return io.report(2, "landfill-check: {system.unquoted_line(e.message)}")
  }

  unsurveyed = survey.heights.count(height => height is none)
  Console.print("{survey.heights.size} cells, {unsurveyed} unsurveyed")
  0
}
