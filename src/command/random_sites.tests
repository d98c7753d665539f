// Draws sites whose grids each lie somewhere else, and runs the command on them.
import random
import server/scenarios { CommandResult, run_command }
import ../grid { Frame, Grid, Height }
import ../main { arguments }
import ../models { model_fit }
import ../sketches { moved }
import ./files { in_meters, write_sketch }

pub data Site { survey: Grid, permit: Grid, waste: Grid, earlier: Grid }

// Uneven ground of up to 9 by 9 cells, with a few gaps and vehicles.
pub fn random_grid(edit rng: random.Rng, base: Int) -> Grid {
  (columns, rows) = (1 + rng.below(9), 1 + rng.below(9))
  frame = Frame { columns, rows, cell_size: 50, west: -1234, south: 567 }
  var heights = List<Height?>()
  for _ in 0..columns * rows {
    roll = rng.below(20)
    height = Height(base + rng.below(25) + if roll < 3 { 300 } else { 0 })
    heights.push(if roll == 19 and not heights.is_empty() { none } else { height })
  }

  Grid { frame, heights }
}

// A grid that lies anywhere that it shares a cell with the survey.
pub fn overlapping_grid(edit rng: random.Rng, base: Int, survey: Frame) -> Grid {
  other = random_grid(edit rng, base)
  east = rng.below(survey.columns) - rng.below(other.frame.columns)
  moved(other, east, rng.below(survey.rows) - rng.below(other.frame.rows))
}

pub fn random_site(edit rng: random.Rng) -> Site {
  survey = random_grid(edit rng, 0)
  Site {
    permit: overlapping_grid(edit rng, 0, survey.frame),
    waste: overlapping_grid(edit rng, -30, survey.frame),
    earlier: overlapping_grid(edit rng, -5, survey.frame),
    survey,
  }
}

// Pads a grid with missing readings, as deep on each side as `depth` says.
pub fn with_margin(source: Grid, depth: fn() -> Int) -> Grid {
  (west, east, south, north) = (depth(), depth(), depth(), depth())
  frame = moved(source, -west, -south).frame
  (columns, rows) = (frame.columns + west + east, frame.rows + south + north)
  model_fit(source, Frame { ..frame, columns, rows })
}

pub fn check_site(
  given: Site,
  option: Str = "",
  spell: fn(Size, Height) -> Text = in_meters,
) -> CommandResult {
  write_sketch("survey", given.survey, spell)
  write_sketch("permit", given.permit, spell)
  write_sketch("waste", given.waste, spell)
  write_sketch("earlier", given.earlier, spell)
  ran = run_command("{arguments} --waste waste --earlier earlier {option}")
  expect ran.stderr == ""
  ran
}
