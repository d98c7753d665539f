// What a verdict means on the ground. These claims use the heights and the limits alone, and none
// of the depths that the checks work out.
part of inspection

// The cell is in the footprint, and has a reading that wasn't set aside. Here and below, `permit`
// is fitted to the survey.
pub spec fn is_judged(permit: Grid, judged: Grid, cell: Size) -> Bool {
  permit.has_reading(cell) and judged.has_reading(cell)
}

// How far a cell may be wrong in this way without being listed. That's the tolerance, unless the
// cell is in a finding of the kind that's taken for noise.
pub spec fn Outcome.allowance(self, kind: Kind, cell: Size) -> Depth {
  if @limits.max_noise_depth_cm is some(most) and appearances(@taken_for_noise(kind), cell) > 0 {
    max(min(most, 2 * grid.max_height), @limits.tolerance_cm)  // No cell can be deeper than that.
  } else {
    @limits.tolerance_cm
  }
}

// A site with no violation is nowhere wrong by more than its allowance.
pub proof fn no_fault_passes(inputs: Inputs, cell: Size, other: Size) {
  limits = inputs.limits
  judged = spikes.set_aside(inputs.survey, spikes.find(inputs.survey, limits))
  permit = alignment.fit(inputs.permit, inputs.survey.frame)
  (outcome, height) = (run(inputs), judged.height(cell))

  require outcome.verdict() is not :violations and is_judged(permit, judged, cell)
  require water.hollows(judged) returns _  // It does if `run` does, which makes the same call.

  claim height <= permit.height(cell) + outcome.allowance(:overfill, cell)
  claim if is_judged(permit, judged, other) {
    not slopes.exceeds_margin(
      judged.frame,
      limits.max_slope,
      cell,
      other,
      height - outcome.allowance(:steep_face, cell) - 1 - judged.height(other),
    )
  }

  claim if merge_waste(inputs).top[cell] is some(top) {
    max(height - top, 0) + outcome.allowance(:thin_cover, cell) >= limits.min_cover_cm
  }

  // Whatever the limits, waste with no cover never passes, unless none is required.
  claim if merge_waste(inputs).top[cell] is some(top) { height > top or limits.min_cover_cm == 0 }

  claim water.can_leave(judged, cell, height + outcome.allowance(:hollow, cell))

  prove outcome.listed(:overfill).size == 0 and outcome.listed(:steep_face).size == 0
  prove outcome.listed(:thin_cover).size == 0 and outcome.listed(:hollow).size == 0
  unlisted_area_is_shallow(
    outcome,
    :overfill,
    layers.overfill(judged.heights, permit.heights),
    cell,
  )

  inside = clip(judged, outcome.footprint)
  cuts = slopes.cut_depths(inside, limits.max_slope)
  unlisted_area_is_shallow(outcome, :steep_face, cuts, cell)
  if is_judged(permit, judged, other) {
    slopes.deeper_cut_is_enough(
      inside,
      limits.max_slope,
      cell,
      other,
      cuts[cell],
      outcome.allowance(:steep_face, cell),
    )
  }

  missing = layers.missing_cover(judged.heights, merge_waste(inputs).top, limits.min_cover_cm)
  unlisted_area_is_shallow(outcome, :thin_cover, within(outcome.footprint, missing), cell)

  unlisted_hollow_is_shallow(outcome, judged, water.hollows(judged), cell)
}

// The cell keeps to the permit and the limits, and water leaves it without rising. A drop may be
// over the limit by less than a centimeter, which can come from rounded heights.
pub spec fn is_sound(
  limits: Limits,
  permit: Grid,
  judged: Grid,
  waste: [Height?],
  cell: Size,
) -> Bool {
  height = judged.height(cell)
  height <= permit.height(cell)
    and every other in 0..judged.heights.size {
      if is_judged(permit, judged, other) {
        not slopes.reaches_limit(
          judged.frame,
          limits.max_slope,
          cell,
          other,
          height - 1 - judged.height(other),
        )
      }
    }
    and (if waste.get(cell) is some(some(top)) { height - top >= limits.min_cover_cm })
    and not water.is_trapped(judged, cell, 1)
}

pub spec fn is_sound_site(limits: Limits, permit: Grid, judged: Grid, waste: [Height?]) -> Bool {
  every cell in 0..judged.heights.size {
    if is_judged(permit, judged, cell) { is_sound(limits, permit, judged, waste, cell) }
  }
}

// A site that's sound wherever it's judged has no violation.
pub proof fn sound_ground_passes(inputs: Inputs) {
  judged = spikes.set_aside(inputs.survey, spikes.find(inputs.survey, inputs.limits))
  permit = alignment.fit(inputs.permit, inputs.survey.frame)
  waste = merge_waste(inputs).top

  require is_sound_site(inputs.limits, permit, judged, waste)

  claim run(inputs).verdict() is not :violations

  outcome = run(inputs)
  limits = inputs.limits
  overfill = layers.overfill(judged.heights, permit.heights)
  prove every depth in overfill { depth == 0 }
  no_depth_is_no_area(outcome.found(:overfill), judged.frame, overfill, limits.tolerance_cm)

  inside = clip(judged, outcome.footprint)
  cuts = slopes.cut_depths(inside, limits.max_slope)
  sound_ground_needs_no_cut(limits, permit, judged, waste, inside, cuts)
  no_depth_is_no_area(outcome.found(:steep_face), judged.frame, cuts, limits.tolerance_cm)

  missing =
    within(outcome.footprint, layers.missing_cover(judged.heights, waste, limits.min_cover_cm))
  prove every depth in missing { depth == 0 }
  no_depth_is_no_area(outcome.found(:thin_cover), judged.frame, missing, limits.tolerance_cm)

  sound_ground_holds_no_water(limits, permit, judged, waste, outcome, water.hollows(judged))
}

// A site with no violation is called incomplete exactly if part of its footprint wasn't surveyed,
// within the survey's grid or past it.
pub proof fn no_gap_passes(inputs: Inputs) {
  verdict = run(inputs).verdict()

  require verdict is not :violations

  claim (verdict is not :incomplete) == every cell in 0..inputs.permit.heights.size {
    if inputs.permit.has_reading(cell) { was_surveyed(inputs.survey, inputs.permit, cell) }
  }

  gaps = run(inputs).listed(:unsurveyed)
  if gaps.size > 0 {
    cell = gaps[0].cells[0]
    prove appearances(gaps, cell) > 0
    prove inputs.permit.has_reading(cell) and not was_surveyed(inputs.survey, inputs.permit, cell)
  }
}

// On a site that passes, water leaves each judged cell within its allowance, with the patches
// closed.
pub proof fn no_hidden_pond_passes(inputs: Inputs, cell: Size) {
  judged = spikes.set_aside(inputs.survey, spikes.find(inputs.survey, inputs.limits))
  permit = alignment.fit(inputs.permit, inputs.survey.frame)
  (outcome, closed) = (run(inputs), patches.close(judged))
  allowance = max(outcome.allowance(:hollow, cell), outcome.allowance(:possible_hollow, cell))

  require outcome.verdict() is :passed and is_judged(permit, judged, cell)

  // These return if `run` does, which makes the same calls.
  require water.hollows(judged) returns _ and patches.close(judged) returns _
  require patches.possible_hollows(judged, water.hollows(judged)) returns _

  claim water.can_leave(closed, cell, judged.height(cell) + allowance)

  pools = water.hollows(judged)
  unlisted_hollow_is_shallow(outcome, judged, pools, cell)
  water.leaves_at_a_higher_level(
    judged,
    cell,
    judged.height(cell) + outcome.allowance(:hollow, cell),
    judged.height(cell) + allowance,
  )

  held = patches.possible_hollows(judged, pools)
  unlisted_possible_is_shallow(outcome, judged, held, cell)
  patches.shallow_water_leaves(judged, closed, held, cell, allowance)
}

// A site only gets the warning if some judged cell holds water with the patches closed.
pub proof fn no_warning_without_water(inputs: Inputs) {
  judged = spikes.set_aside(inputs.survey, spikes.find(inputs.survey, inputs.limits))
  permit = alignment.fit(inputs.permit, inputs.survey.frame)

  require run(inputs).verdict() is :may_hold_water
  require patches.possible_hollows(judged, water.hollows(judged)) returns _  // As `run` calls it.

  claim any cell in 0..judged.heights.size {
    is_judged(permit, judged, cell) and water.is_trapped(patches.close(judged), cell, 1)
  }

  outcome = run(inputs)
  held = patches.possible_hollows(judged, water.hollows(judged))
  prove outcome.listed(:possible_hollow).size > 0
  prove outcome.found(:possible_hollow).size > 0
  prove any hollow in held {
    may_count(hollow, outcome.footprint, inputs.limits.tolerance_cm)
  }
}

// The cells are connected, distinct, surveyed and not set aside.
pub spec fn is_stretch(judged: Grid, cells: [Size]) -> Bool {
  areas.is_one_piece(judged.frame, cells) and every cell in cells {
    judged.has_reading(cell) and cells.count(each => each == cell) == 1
  }
}

// On a site with no violation, no stretch that's larger than the noise area is all overfilled, all
// too steep or all short of cover, by more than the tolerance.
pub proof fn no_large_fault_passes(inputs: Inputs, cells: [Size]) {
  limits = inputs.limits
  judged = spikes.set_aside(inputs.survey, spikes.find(inputs.survey, limits))
  permit = alignment.fit(inputs.permit, inputs.survey.frame)
  (outcome, tolerance) = (run(inputs), limits.tolerance_cm)
  cuts = slopes.cut_depths(clip(judged, outcome.footprint), limits.max_slope)
  waste = merge_waste(inputs).top

  require outcome.verdict() is not :violations
  require is_stretch(judged, cells) and every cell in cells { permit.has_reading(cell) }
  require cores.is_too_large(judged.frame, limits, cells)

  claim any cell in cells { judged.height(cell) <= permit.height(cell) + tolerance }

  claim any cell in cells { cuts[cell] <= tolerance }
  claim any cell in cells {
    if waste[cell] is some(top) {
      max(judged.height(cell) - top, 0) + tolerance >= limits.min_cover_cm
    }
  }

  prove outcome.listed(:thin_cover).size == 0
  unlisted_area_is_small(
    outcome,
    :overfill,
    judged,
    layers.overfill(judged.heights, permit.heights),
    cells,
  )
  unlisted_area_is_small(outcome, :steep_face, judged, cuts, cells)
  missing = layers.missing_cover(judged.heights, waste, limits.min_cover_cm)
  unlisted_area_is_small(outcome, :thin_cover, judged, within(outcome.footprint, missing), cells)
}

// Water at this level would be deeper than the tolerance on the whole stretch, and larger or deeper
// than the noise limits.
pub spec fn is_real_pond(judged: Grid, limits: Limits, cells: [Size], level: Height) -> Bool {
  is_stretch(judged, cells)
    and every cell in cells { level - judged.height(cell) > limits.tolerance_cm }
    and limits.max_noise_depth_cm is some(most)
    and (cores.is_too_large(judged.frame, limits, cells)
      or any cell in cells { level - judged.height(cell) > most })
}

// Such a pond can't stand on a site with no violation, if any one cell of it is in the footprint:
// its water leaves at a lower level. If the site passes, it does so with the patches closed too.
pub proof fn no_real_pond_passes(inputs: Inputs, cells: [Size], level: Height, cell: Size) {
  judged = spikes.set_aside(inputs.survey, spikes.find(inputs.survey, inputs.limits))
  permit = alignment.fit(inputs.permit, inputs.survey.frame)
  (outcome, closed) = (run(inputs), patches.close(judged))

  require outcome.verdict() is not :violations and is_real_pond(judged, inputs.limits, cells, level)
  require cells.has(cell) and is_judged(permit, judged, cell)

  // These return if `run` does, which makes the same calls.
  require water.hollows(judged) returns _ and patches.close(judged) returns _
  require patches.possible_hollows(judged, water.hollows(judged)) returns _

  claim water.can_leave(judged, cell, level - 1)
  claim if outcome.verdict() is :passed { water.can_leave(closed, cell, level - 1) }

  pools = water.hollows(judged)
  rise = level - 1 - judged.height(cell)
  real_pond_is_over_unlisted_hollows(outcome, judged, pools, cells, level, cell)
  water.shallow_water_leaves(judged, pools, cell, rise)

  if outcome.verdict() is :passed {
    held = patches.possible_hollows(judged, pools)
    real_pond_is_over_unlisted_possible(outcome, judged, closed, held, cells, level, cell)
    patches.shallow_water_leaves(judged, closed, held, cell, rise)
  }
}
