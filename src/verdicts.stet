// What a verdict means on the ground. These claims use the heights and the limits alone, and none
// of the depths that the checks work out.
part of inspection

// The cell is in the footprint, and has a reading that wasn't set aside. Here and below, `permit`
// is fitted to the survey, and `ground` is the survey without its spikes.
pub spec fn is_judged(permit: Grid, ground: Grid, cell: Size) -> Bool {
  permit.has_reading(cell) and ground.has_reading(cell)
}

// How far a cell may be wrong in this way without being listed. That's the tolerance, unless the
// cell is in a finding of the kind that's taken for noise.
pub spec fn Outcome.allowance(self, kind: Kind, cell: Size) -> Depth {
  if @limits.max_noise_depth_cm is some(most) and appearances(@taken_for_noise(kind), cell) > 0 {
    max(min(most, 2 * grid.max_height), @limits.tolerance_cm)  // No cell can be deeper than that.
  } else {
    @limits.tolerance_cm
  }
}

// A site with no violation is nowhere wrong by more than its allowance.
pub proof fn no_fault_passes(inputs: Inputs, cell: Size, other: Size) {
  limits = inputs.limits
  ground = inputs.ground()
  permit = inputs.permitted()
  (outcome, height) = (run(inputs), ground.height(cell))

  require outcome.verdict() is not :violations and is_judged(permit, ground, cell)

  claim height <= permit.height(cell) + outcome.allowance(:overfill, cell)
  claim if is_judged(permit, ground, other) {
    not slopes.exceeds_margin(
      ground.frame,
      limits.max_slope,
      cell,
      other,
      height - outcome.allowance(:steep_face, cell) - 1 - ground.height(other),
    )
  }

  claim if inputs.waste_top()[cell] is some(top) {
    max(height - top, 0) + outcome.allowance(:thin_cover, cell) >= limits.min_cover_cm
  }

  // Whatever the limits, waste with no cover never passes, unless none is required.
  claim if inputs.waste_top()[cell] is some(top) { height > top or limits.min_cover_cm == 0 }

  claim water.can_leave(ground, cell, height + outcome.allowance(:hollow, cell))

  prove outcome.listed(:overfill).size == 0 and outcome.listed(:steep_face).size == 0
  prove outcome.listed(:thin_cover).size == 0 and outcome.listed(:hollow).size == 0
  unlisted_area_is_shallow(outcome, :overfill, inputs.overfill(), cell)

  cuts = inputs.cuts()
  unlisted_area_is_shallow(outcome, :steep_face, cuts, cell)
  if is_judged(permit, ground, other) {
    slopes.deeper_cut_is_enough(
      inputs.judged(),
      limits.max_slope,
      cell,
      other,
      cuts[cell],
      outcome.allowance(:steep_face, cell),
    )
  }

  unlisted_area_is_shallow(outcome, :thin_cover, inputs.missing_cover(), cell)

  pools = inputs.hollows()
  unlisted_hollow_is_shallow(outcome, :hollow, ground, pools, cell)
  water.shallow_water_leaves(ground, pools, cell, outcome.allowance(:hollow, cell))
}

// The cell keeps to the permit and the limits, and water leaves it without rising. A drop may be
// over the limit by less than a centimeter, which can come from rounded heights.
pub spec fn is_sound(
  limits: Limits,
  permit: Grid,
  ground: Grid,
  waste: [Height?],
  cell: Size,
) -> Bool {
  height = ground.height(cell)
  height <= permit.height(cell)
    and every other in 0..ground.heights.size {
      if is_judged(permit, ground, other) {
        not slopes.reaches_limit(
          ground.frame,
          limits.max_slope,
          cell,
          other,
          height - 1 - ground.height(other),
        )
      }
    }
    and (if waste.get(cell) is some(some(top)) { height - top >= limits.min_cover_cm })
    and not water.is_trapped(ground, cell, 1)
}

pub spec fn is_sound_site(limits: Limits, permit: Grid, ground: Grid, waste: [Height?]) -> Bool {
  every cell in 0..ground.heights.size {
    if is_judged(permit, ground, cell) { is_sound(limits, permit, ground, waste, cell) }
  }
}

// A site that's sound wherever it's judged has no violation.
pub proof fn sound_ground_passes(inputs: Inputs) {
  ground = inputs.ground()
  permit = inputs.permitted()
  waste = inputs.waste_top()

  require is_sound_site(inputs.limits, permit, ground, waste)

  claim run(inputs).verdict() is not :violations

  outcome = run(inputs)
  limits = inputs.limits
  overfill = inputs.overfill()
  prove every depth in overfill { depth == 0 }
  no_depth_is_no_area(outcome.found(:overfill), ground.frame, overfill, limits.tolerance_cm)

  cuts = inputs.cuts()
  sound_ground_needs_no_cut(limits, permit, ground, waste, inputs.judged(), cuts)
  no_depth_is_no_area(outcome.found(:steep_face), ground.frame, cuts, limits.tolerance_cm)

  missing = inputs.missing_cover()
  prove every depth in missing { depth == 0 }
  no_depth_is_no_area(outcome.found(:thin_cover), ground.frame, missing, limits.tolerance_cm)

  sound_ground_holds_no_water(limits, permit, ground, waste, outcome, inputs.hollows())
}

// A site with no violation is called incomplete exactly if part of its footprint wasn't surveyed,
// within the survey's grid or past it.
pub proof fn no_gap_passes(inputs: Inputs) {
  verdict = run(inputs).verdict()

  require verdict is not :violations

  claim (verdict is not :incomplete) == every cell in 0..inputs.permit.heights.size {
    if inputs.permit.has_reading(cell) { was_surveyed(inputs.survey, inputs.permit, cell) }
  }

  unsurveyed = run(inputs).listed(:unsurveyed)
  if unsurveyed.size > 0 {
    cell = unsurveyed[0].cells[0]
    prove appearances(unsurveyed, cell) > 0
  }
}

// On a site that passes, water leaves each judged cell within its allowance, with the patches
// closed.
pub proof fn no_hidden_pond_passes(inputs: Inputs, cell: Size) {
  ground = inputs.ground()
  permit = inputs.permitted()
  (outcome, closed) = (run(inputs), patches.close(ground))
  allowance = max(outcome.allowance(:hollow, cell), outcome.allowance(:possible_hollow, cell))

  require outcome.verdict() is :passed and is_judged(permit, ground, cell)

  claim water.can_leave(closed, cell, ground.height(cell) + allowance)

  pools = inputs.hollows()
  unlisted_hollow_is_shallow(outcome, :hollow, ground, pools, cell)
  water.shallow_water_leaves(ground, pools, cell, allowance)

  held = inputs.possible_hollows()
  unlisted_hollow_is_shallow(outcome, :possible_hollow, ground, held, cell)
  patches.shallow_water_leaves(ground, closed, held, cell, allowance)
}

// A site only gets the warning if some judged cell holds water with the patches closed.
pub proof fn no_warning_without_water(inputs: Inputs) {
  ground = inputs.ground()
  permit = inputs.permitted()

  require run(inputs).verdict() is :may_hold_water

  claim any cell in 0..ground.heights.size {
    is_judged(permit, ground, cell) and water.is_trapped(patches.close(ground), cell, 1)
  }

  outcome = run(inputs)
  held = inputs.possible_hollows()
  prove outcome.listed(:possible_hollow).size > 0
  prove outcome.found(:possible_hollow).size > 0
  warning_is_of_water(outcome, permit, ground, patches.close(ground), held)
}

// The cells are connected, distinct, surveyed and not set aside.
pub spec fn is_stretch(ground: Grid, cells: [Size]) -> Bool {
  areas.is_one_piece(ground.frame, cells) and every cell in cells {
    ground.has_reading(cell) and cells.count(each => each == cell) == 1
  }
}

// On a site with no violation, no stretch that's larger than the noise area is all overfilled, all
// too steep or all short of cover, by more than the tolerance.
pub proof fn no_large_fault_passes(inputs: Inputs, cells: [Size]) {
  limits = inputs.limits
  ground = inputs.ground()
  permit = inputs.permitted()
  (outcome, tolerance) = (run(inputs), limits.tolerance_cm)
  cuts = inputs.cuts()
  waste = inputs.waste_top()

  require outcome.verdict() is not :violations
  require is_stretch(ground, cells) and every cell in cells { permit.has_reading(cell) }
  require cores.is_too_large(ground.frame, limits, cells)

  claim any cell in cells { ground.height(cell) <= permit.height(cell) + tolerance }

  claim any cell in cells { cuts[cell] <= tolerance }
  claim any cell in cells {
    if waste[cell] is some(top) {
      max(ground.height(cell) - top, 0) + tolerance >= limits.min_cover_cm
    }
  }

  prove outcome.listed(:thin_cover).size == 0
  unlisted_area_is_small(outcome, :overfill, ground, inputs.overfill(), cells)
  unlisted_area_is_small(outcome, :steep_face, ground, cuts, cells)
  unlisted_area_is_small(outcome, :thin_cover, ground, inputs.missing_cover(), cells)
}

// Water at this level would be deeper than the tolerance on the whole stretch, and larger or deeper
// than the noise limits.
pub spec fn is_real_pond(ground: Grid, limits: Limits, cells: [Size], level: Height) -> Bool {
  is_stretch(ground, cells)
    and every cell in cells { level - ground.height(cell) > limits.tolerance_cm }
    and limits.max_noise_depth_cm is some(most)
    and (cores.is_too_large(ground.frame, limits, cells)
      or any cell in cells { level - ground.height(cell) > most })
}

// Such a pond can't stand on a site with no violation, if any one cell of it is in the footprint:
// its water leaves at a lower level. If the site passes, it does so with the patches closed too.
pub proof fn no_real_pond_passes(inputs: Inputs, cells: [Size], level: Height, cell: Size) {
  ground = inputs.ground()
  permit = inputs.permitted()
  (outcome, closed) = (run(inputs), patches.close(ground))

  require outcome.verdict() is not :violations and is_real_pond(ground, inputs.limits, cells, level)
  require cells.has(cell) and is_judged(permit, ground, cell)

  claim water.can_leave(ground, cell, level - 1)
  claim if outcome.verdict() is :passed { water.can_leave(closed, cell, level - 1) }

  pools = inputs.hollows()
  rise = level - 1 - ground.height(cell)
  real_pond_is_over_unlisted_hollows(outcome, :hollow, ground, pools, cells, level, cell)
  water.shallow_water_leaves(ground, pools, cell, rise)

  if outcome.verdict() is :passed {
    held = inputs.possible_hollows()
    real_pond_is_over_unlisted_hollows(outcome, :possible_hollow, ground, held, cells, level, cell)
    patches.shallow_water_leaves(ground, closed, held, cell, rise)
  }
}
