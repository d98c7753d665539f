// Why the spikes are listed as they were found, and why sound ground gives no finding.
part of inspection

proof fn spikes_become_findings(
  found: [Finding],
  lone: [spikes.Spike],
  survey: Grid,
  limits: Limits,
  ground: Grid,
) {
  require found.size == lone.size and every i, spike in lone {
    found[i].cells == spike.cells
      and found[i].measurement == spike.measurement
      and spikes.is_lone(survey, limits, spike.cells, spike.direction)
      and spikes.is_measured_from(survey, spike.cells, spike.base, spike.measurement)
  }

  require ground.frame == survey.frame and every cell, height in ground.heights {
    times = appearances(lone, cell)
    times <= 1 and if times > 0 { height is none } else { height == survey.heights[cell] }
  }

  claim lists_spikes(found, survey, limits, ground)
}

proof fn no_depth_is_no_area(found: [Finding], frame: Frame, depths: [Depth], tolerance: Depth) {
  require lists_areas(found, frame, depths, tolerance) and every depth in depths { depth == 0 }

  claim found.size == 0
}

proof fn sound_ground_needs_no_cut(
  limits: Limits,
  permit: Grid,
  ground: Grid,
  waste: [Height?],
  inside: Grid,
  cuts: [Depth],
) {
  limit = limits.max_slope

  require is_sound_site(limits, permit, ground, waste) and inside.frame == ground.frame
  require every cell, height in inside.heights {
    height is none or (is_judged(permit, ground, cell) and height == ground.heights[cell])
  }

  require every cell, depth in cuts {
    depth == 0 or slopes.is_cut_needed(inside, limit, cell, depth)
  }

  claim every cell in 0..cuts.size { cuts[cell] == 0 } by {
    if cuts[cell] > 0 {
      slopes.cut_shows_steep_ground(inside, limit, cell, cuts[cell])
    }
  }
}

proof fn sound_ground_holds_no_water(
  limits: Limits,
  permit: Grid,
  ground: Grid,
  waste: [Height?],
  outcome: Outcome,
  pools: [Hollow],
) {
  require is_sound_site(limits, permit, ground, waste)
  require outcome.footprint == permit.heights.map(top => top is not none)
  require every hollow in pools { water.holds_water(ground, hollow) }
  require lists_hollows(outcome.found(:hollow), pools, outcome.footprint, limits.tolerance_cm)

  claim outcome.found(:hollow).size == 0

  prove every hollow in pools {
    every cell in hollow.cells {
      water.is_trapped(ground, cell, 1) and not is_judged(permit, ground, cell)
    }
  }
}

proof fn warning_is_of_water(
  outcome: Outcome,
  permit: Grid,
  ground: Grid,
  closed: Grid,
  held: [Hollow],
) {
  found = outcome.found(:possible_hollow)

  require outcome.footprint == permit.heights.map(top => top is not none)
  require every hollow in held { patches.is_possible(ground, closed, hollow) }
  require lists_hollows(found, held, outcome.footprint, outcome.limits.tolerance_cm)
    and found.size > 0

  claim any cell in 0..ground.heights.size {
    is_judged(permit, ground, cell) and water.is_trapped(closed, cell, 1)
  }

  prove any hollow in held {
    findings.counts(hollow, outcome.footprint, outcome.limits.tolerance_cm)
  }
}
