# Notes

## Open questions
- Should a raised spike have to stand 1 cm above its ground lines when `min_spike_height_cm` is 0 or
  1? The owner asked for half of it, but that would let a bank on an even slope be set aside. By
  rule 18, it has to.

## Rules that must always hold
1. A hollow is reported only if water can't leave it without rising.
2. A volume is the exact sum over its cells, with heights in whole centimeters.
3. A cell with no reading is reported as unsurveyed, and is never treated as ground at zero. That
   includes each cell of the footprint that lies past the survey's grid.
4. No cell in violation is lost, or counted twice for one kind of violation.
5. Ground that keeps to the permit and the limits is never called a violation.
6. Only lone spikes are set aside, and each one in the survey being checked is listed.
7. With the same spikes set aside, no height beyond the footprint makes, enlarges or hides a steep
   face.
8. A face that's too steep within the footprint is reported, with its whole cut, unless it's taken
   for noise.
9. Cover is only measured from a height that a waste survey has at that cell.
10. Waste that's checked for cover and has none never passes, unless no cover is required.
11. A site never exits with 0 if water deeper than the tolerance would stand on surveyed ground of
    its footprint, with the patches at the heights that README.md supposes, unless that water is in
    a finding that's taken for noise.
12. A supposed height never makes or changes a violation, and is never counted in a volume as a
    cell's ground.
13. A core that's larger or deeper than the noise limits is always in a listed finding, and its site
    never exits with 0.
14. For each kind, the findings listed and those taken for noise add up exactly, in number, area and
    volume, to what's listed without the noise limits.
15. A height is only ever used at its own place on the map.
16. Adding a margin of missing readings around an accepted permit, waste survey or earlier survey
    never changes the report.
17. Grids that match cell for cell give the same report and plan as they did when no others were
    accepted, except where the owner has since changed a rule for all grids.
18. On any even slope, a whole closed bank with untouched ground inside is never set aside.
19. Raising every height by the same whole number of centimeters changes no finding's location,
    area, depth or volume.
20. No label on the plan hides another that has the same location.

## Other rules
- Cells that share a side or a corner are connected, for areas and for water.
- Heights round to the nearest centimeter as they're read, with exact halves upward, so -0.125 is
  -0.12. Every digit that's written counts, so 1.0049999999999998934 is 1.00. Map coordinates round
  to the millimeter, with halves away from zero.
- A number that matches the `NODATA_value` to the precision of a 32-bit float is a missing reading.
- A height more than 9 km from sea level is refused, since it must be an undeclared mark for a
  missing reading.
- A permit with no heights at all is refused. One whose heights all lie past the survey's grid is
  accepted, and its whole footprint is unsurveyed.
- A second `--permit` or `--site` is refused.
- Ground beyond the footprint still holds water, carries it away and surrounds spikes.
- A hollow that reaches into the footprint is reported whole. Hollows that merge before they spill
  are one.
- Unsurveyed cells beyond the footprint are reported as one total, and only affect the exit code
  through a possible hollow. Only cells of the survey's own grid are counted.
- Footprint that lies past the survey's grid is one unsurveyed area with any gap in the footprint
  that it touches.
- Water whose only cells in the footprint are set aside isn't a hollow or a possible hollow.
- If a site has both a gap in its footprint and a possible hollow, the result line names the gap.
- Ground that's now below the surveyed waste counts as having no cover.
- Where waste surveys overlap, cover is measured from the highest. A gap in one is filled from any
  other that has a reading there.
- A spike's sides must also be steeper than the slope limit. A patch beside a gap or the grid's edge
  is never a spike.
- A truck's open bed is part of the truck. A raised patch that README.md's rule for banks turns down
  is checked as ground, bank and all.
- The ground under a spike is unknown: no check judges it, and water treats it as a gap. A spike
  only affects the exit code through a possible hollow.
- A spike in an `--earlier` survey is left out of the volumes moved, and isn't listed.
- A spike is marked as seen before if it overlaps one that points the same way, up or down, in an
  `--earlier` or `--waste` survey.
- Findings of a kind, and the cores of a finding, are listed with the largest volume first. Ties go
  to the larger area, and then to the one that's met first, row by row from the northwest.
- The plan draws every listed finding, and labels the first 20 of each kind. It also labels the
  first 20 cores of each kind that have rows, in the report's order, clear of their finding's label.
  It draws possible hollows beneath the other findings.
- Labels that share a location each get a line, and the dots there are drawn as rings around one
  another, one for each kind and for a spill point. A label near the eastern edge goes to the west
  of its dot, and one near the top moves down, so that it's wholly on the page. The legend moves down
  if a label would run into it. Labels of different locations may overlap.
- The plan covers the survey's grid, and grows just enough to show any footprint that lies past it.
  Its caption describes the cells that it covers.
- A noise limit that's `null` is refused, as any other limit is.
