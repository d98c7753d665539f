// What a verdict means on the ground. These claims use the heights and the limits alone, and none
// of the depths that the checks work out.
part of inspection

// The cell is in the footprint, and has a reading that wasn't set aside.
pub spec fn is_judged(inputs: Inputs, judged: Grid, cell: Size) -> Bool {
  inputs.permit.has_reading(cell) and judged.has_reading(cell)
}

// A site with no violation is nowhere wrong by more than the tolerance.
pub proof fn no_fault_passes(inputs: Inputs, cell: Size, other: Size) {
  limits = inputs.limits
  judged = spikes.set_aside(inputs.survey, spikes.find(inputs.survey, limits))
  (height, tolerance) = (judged.height(cell), limits.tolerance_cm)

  require run(inputs).verdict() is not :violations and is_judged(inputs, judged, cell)
  require water.hollows(judged) returns _  // It does if `run` does, which makes the same call.

  claim height <= inputs.permit.height(cell) + tolerance
  claim if is_judged(inputs, judged, other) {
    not slopes.exceeds_margin(
      judged.frame,
      limits.max_slope,
      cell,
      other,
      height - tolerance - 1 - judged.height(other),
    )
  }

  claim if top_of_waste(inputs)[cell] is some(top) {
    max(height - top, 0) + tolerance >= limits.min_cover_cm
  }

  // Whatever the tolerance, waste with no cover never passes, unless none is required.
  claim if top_of_waste(inputs)[cell] is some(top) { height > top or limits.min_cover_cm == 0 }

  claim water.can_leave(judged, cell, height + tolerance)

  outcome = run(inputs)
  prove outcome.listed(:overfill).size == 0 and outcome.listed(:steep_face).size == 0
  prove outcome.listed(:thin_cover).size == 0 and outcome.listed(:hollow).size == 0
  inside = clip(judged, outcome.footprint)
  cut = slopes.cut_depths(inside, limits.max_slope)[cell]
  prove cut <= tolerance
  if is_judged(inputs, judged, other) {
    slopes.deeper_cut_is_enough(inside, limits.max_slope, cell, other, cut, tolerance)
  }

  pools = water.hollows(judged)
  prove every hollow in pools { not counts(hollow, outcome.footprint, tolerance) }
  water.shallow_water_leaves(judged, pools, cell, tolerance)
}

// The cell keeps to the permit and the limits, and water leaves it without rising. A drop may be
// over the limit by less than a centimeter, which can come from rounded heights.
pub spec fn is_sound(inputs: Inputs, judged: Grid, waste: [Height?], cell: Size) -> Bool {
  (height, limits) = (judged.height(cell), inputs.limits)
  height <= inputs.permit.height(cell)
    and every other in 0..judged.heights.size {
      if is_judged(inputs, judged, other) {
        not slopes.reaches_limit(
          judged.frame,
          limits.max_slope,
          cell,
          other,
          height - 1 - judged.height(other),
        )
      }
    }
    and (if waste.get(cell) is some(some(top)) { height - top >= limits.min_cover_cm })
    and not water.is_trapped(judged, cell, 1)
}

pub spec fn is_sound_site(inputs: Inputs, judged: Grid, waste: [Height?]) -> Bool {
  every cell in 0..judged.heights.size {
    if is_judged(inputs, judged, cell) { is_sound(inputs, judged, waste, cell) }
  }
}

// A site that's sound wherever it's judged has no violation.
pub proof fn sound_ground_passes(inputs: Inputs) {
  judged = spikes.set_aside(inputs.survey, spikes.find(inputs.survey, inputs.limits))
  waste = top_of_waste(inputs)

  require is_sound_site(inputs, judged, waste)

  claim run(inputs).verdict() is not :violations

  outcome = run(inputs)
  limits = inputs.limits
  overfill = layers.overfill(judged.heights, inputs.permit.heights)
  prove every depth in overfill { depth == 0 }
  no_depth_is_no_area(outcome.listed(:overfill), judged.frame, overfill, limits.tolerance_cm)

  inside = clip(judged, outcome.footprint)
  cuts = slopes.cut_depths(inside, limits.max_slope)
  sound_ground_needs_no_cut(inputs, judged, waste, inside, cuts)
  no_depth_is_no_area(outcome.listed(:steep_face), judged.frame, cuts, limits.tolerance_cm)

  missing =
    within(outcome.footprint, layers.missing_cover(judged.heights, waste, limits.min_cover_cm))
  prove every depth in missing { depth == 0 }
  no_depth_is_no_area(outcome.listed(:thin_cover), judged.frame, missing, limits.tolerance_cm)

  sound_ground_holds_no_water(inputs, judged, waste, outcome, water.hollows(judged))
}

// A site with no violation is called incomplete exactly if part of its footprint wasn't surveyed.
pub proof fn no_gap_passes(inputs: Inputs) {
  verdict = run(inputs).verdict()

  require verdict is not :violations

  claim (verdict is not :incomplete) == every cell in 0..inputs.permit.heights.size {
    if inputs.permit.has_reading(cell) { inputs.survey.has_reading(cell) }
  }

  gaps = run(inputs).listed(:unsurveyed)
  if gaps.size > 0 {
    cell = gaps[0].cells[0]
    prove times_listed(gaps, cell) > 0
    prove inputs.permit.has_reading(cell) and not inputs.survey.has_reading(cell)
  }
}

// On a site that passes, water leaves each judged cell within the tolerance, with the patches
// closed.
pub proof fn no_hidden_pond_passes(inputs: Inputs, cell: Size) {
  judged = spikes.set_aside(inputs.survey, spikes.find(inputs.survey, inputs.limits))
  (closed, tolerance) = (patches.close(judged), inputs.limits.tolerance_cm)

  require run(inputs).verdict() is :passed and is_judged(inputs, judged, cell)

  // These return if `run` does, which makes the same calls.
  require water.hollows(judged) returns _ and patches.close(judged) returns _
  require patches.possible_hollows(judged, water.hollows(judged)) returns _

  claim water.can_leave(closed, cell, judged.height(cell) + tolerance)

  outcome = run(inputs)
  pools = water.hollows(judged)
  prove every hollow in pools { not counts(hollow, outcome.footprint, tolerance) }
  water.shallow_water_leaves(judged, pools, cell, tolerance)

  held = patches.possible_hollows(judged, pools)
  prove every hollow in held { not may_count(hollow, outcome.footprint, tolerance) }
  patches.shallow_water_leaves(judged, closed, held, cell, tolerance)
}

// A site only gets the warning if some judged cell holds water with the patches closed.
pub proof fn no_warning_without_water(inputs: Inputs) {
  judged = spikes.set_aside(inputs.survey, spikes.find(inputs.survey, inputs.limits))

  require run(inputs).verdict() is :may_hold_water
  require patches.possible_hollows(judged, water.hollows(judged)) returns _  // As `run` calls it.

  claim any cell in 0..judged.heights.size {
    is_judged(inputs, judged, cell) and water.is_trapped(patches.close(judged), cell, 1)
  }

  outcome = run(inputs)
  held = patches.possible_hollows(judged, water.hollows(judged))
  prove outcome.listed(:possible_hollow).size > 0
  prove any hollow in held {
    may_count(hollow, outcome.footprint, inputs.limits.tolerance_cm)
  }
}
