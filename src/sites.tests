// Whole sites for tests. Most are drawn at random from a seed.
import random
import ./grid { Frame, Grid, Height }
import ./inspection { Inputs }
import ./site { Limits }
import ./sketches { flat }

// A site whose footprint is its whole survey, with a level permit.
pub fn under_permit(survey: Grid, top: Height) -> Inputs {
  Inputs { survey, permit: flat(survey, top), limits: sketches.limits }
}

// Rough ground, with a permit and waste that have its heights and gaps in other places. `lift`
// raises all three.
pub fn rough_site(seed: Int, lift: Int = 0) -> Inputs {
  rough = sketches.rough(u64(seed), 20 + seed % 300)
  heights = rough.heights.map(reading => reading.map(height => Height(height + lift)))
  Inputs {
    survey: Grid { frame: rough.frame, heights },
    permit: Grid { frame: rough.frame, heights: heights.reversed() },
    limits: Limits { ..sketches.limits, max_spike_area_m2: 2 },
    waste: [Grid { frame: rough.frame, heights: heights[1..] + heights[..1] }],
  }
}

// A rough site whose footprint is anything from a few scattered cells to nearly all of them.
pub fn ragged_site(seed: Int) -> Inputs {
  var rng = random.new(u64(seed))
  inputs = rough_site(seed)
  heights: List<Height?> = inputs.survey.heights.map(_ => {
    if rng.below(6) <= seed % 5 { some(Height(0)) } else { none }
  })

  Inputs { ..inputs, permit: Grid { frame: inputs.survey.frame, heights } }
}

// Gentle ground with ditches, strewn with vehicles, pits and gaps. Some of it is beyond the
// footprint.
pub fn littered_site(seed: Int) -> Inputs {
  var rng = random.new(u64(seed))
  frame = Frame { columns: 4 + rng.below(5), rows: 4 + rng.below(5), cell_size: 100 }
  var survey = List<Height?>(), permit = List<Height?>()
  for _ in 0..frame.cell_count() {
    height: Height? = match rng.below(20) {
      0 | 1 => none
      2 => Height(if rng.below(3) == 0 { -300 } else { 300 })
      3..=8 => Height(-10 - rng.below(3))
      else => Height(rng.below(3))
    }

    survey.push(height)
    is_inside = rng.below(4) <= seed % 4 and (height is not none or seed % 5 == 0)
    permit.push(if is_inside { Height(300) } else { none })
  }

  Inputs {
    survey: Grid { frame, heights: survey },
    permit: Grid { frame, heights: permit },
    limits: Limits { ..sketches.limits, tolerance_cm: seed % 7 * 2 },
  }
}

// A rough or a littered site with waste in it, and noise limits of any size.
pub fn noisy_site(seed: Int) -> Inputs {
  var rng = random.new(u64(seed))
  site = if seed % 2 == 0 { littered_site(seed / 2) } else { ragged_site(seed / 2) }
  (frame, heights) = (site.survey.frame, site.survey.heights[..])
  below = heights.map(reading => reading.map(height => Height(height + 2 - rng.below(70))))
  permit = List.filled_by(heights.size, cell => {
    site.permit.heights[cell].map(_ => Height((heights[cell] else 0) + 30 - rng.below(50)))
  })

  Inputs {
    survey: site.survey,
    permit: Grid { frame, heights: permit },
    limits: Limits {
      ..site.limits,
      tolerance_cm: rng.below(12),
      max_noise_area_m2: rng.below(7),
      max_noise_depth_cm: rng.below(if seed % 3 == 0 { 400 } else { 40 }),
    },
    waste: if seed % 5 < 2 { [Grid { frame, heights: below }] } else { [] },
  }
}
