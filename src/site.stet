// The site's limits, as its JSON file gives them.
import json { Json }
import ./areas { Depth }

type Hundredths = Decimal(2)

// The range is only here to keep arithmetic on slopes from overflowing.
pub type SlopePart = Int where 1 <= it <= 100_000_000

// Both parts are in hundredths, so 2.5H:1V has a run of 250 and a rise of 100.
pub data Slope { run: SlopePart, rise: SlopePart }

pub type NoiseLimit = Int where it >= 0

pub data Limits {
  max_slope: Slope,
  min_cover_cm: Depth,
  tolerance_cm: Depth = 0,
  min_spike_height_cm: Size = 100,
  max_spike_area_m2: Size = 40,
  max_noise_area_m2: NoiseLimit? = none,
  max_noise_depth_cm: NoiseLimit? = none,
}
  where max_noise_area_m2 is not none or max_noise_depth_cm is none,
    "max_noise_area_m2 is missing, and the other noise limit needs it",
    max_noise_depth_cm is not none or max_noise_area_m2 is none,
    "max_noise_depth_cm is missing, and the other noise limit needs it"

pub Limits is Json { null_is_none = false }

// The largest and deepest core that may be taken for survey noise.
pub data Noise { area_m2: NoiseLimit, depth_cm: NoiseLimit }

pub fn Limits.noise(self) -> Noise? {
  Noise { area_m2: try @max_noise_area_m2, depth_cm: try @max_noise_depth_cm }
}

pub fn parse(text: Str) -> Limits { json.decode_strict<Limits>(text) }

// Bare waste lacks just the required cover, so a tolerance as large as that would let it pass.
pub fn Limits.can_check_cover(self) -> Bool { @min_cover_cm == 0 or @tolerance_cm < @min_cover_cm }

pub Slope is Shown {
  fn text(self) -> Text { "{part_text(@run)}H:{part_text(@rise)}V" }
}

pub Slope is FromText {
  misfit = "must be a slope such as 3H:1V or 25%"

  // A bare "3:1" is refused, since some engineers put the rise first.
  fn read(text: Str) -> Slope? {
    if text.strip_suffix("%") is some(percent) {
      return Slope { run: 10_000, rise: try read_part(percent) }
    }

    (run, some(rise)) = (try text.strip_suffix("V")).cut_text("H:") else return none
    Slope { run: try read_part(run), rise: try read_part(rise) }
  }
}

fn read_part(text: Str) -> SlopePart? { SlopePart.of((try Hundredths.read(text)).units) }

fn part_text(part: SlopePart) -> Text { Hundredths.units(part).text().without_trailing_zeros() }
