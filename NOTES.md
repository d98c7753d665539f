# Notes

## Rules that must always hold
1. A hollow is reported only if water can't leave it without rising.
2. A volume is the exact sum over its cells, with heights in whole centimeters.
3. A cell with no reading is reported as unsurveyed, even if it's footprint that lies past the
   survey's grid. It's never treated as ground at zero. A height that's supposed for it, or for a
   spike, never makes or changes a violation, and is never counted in a volume as its ground.
4. No cell in violation is lost, or counted twice for one kind of violation. So a face that's too
   steep within the footprint is reported with its whole cut, unless it's taken for noise.
5. Ground that keeps to the permit and the limits is never called a violation.
6. Only lone spikes are set aside, and each one in the survey being checked is listed. On any even
   slope, a whole closed bank with untouched ground inside is never set aside.
7. With the same spikes set aside, no height beyond the footprint makes, enlarges or hides a steep
   face.
8. Cover is only measured from a height that a waste survey has at that cell. Waste that's checked
   and has no cover never passes, unless none is required.
9. A site never exits with 0 if water deeper than the tolerance would stand on surveyed ground of
   its footprint, with the patches at the heights that README.md supposes, unless that water is in a
   finding that's taken for noise.
10. A core that's larger or deeper than the noise limits is always in a listed finding, and its site
    never exits with 0.
11. For each kind, the findings listed and those taken for noise add up exactly, in number, area and
    volume, to what's listed without the noise limits.
12. A height is only ever used at its own place on the map. A margin of missing readings around an
    accepted permit, waste survey or earlier survey never changes the report.
13. Raising every height by the same whole number of centimeters changes no finding's location,
    area, depth or volume.
14. No label on the plan hides another that has the same location.

## Other rules

### Input
- Heights round to the nearest centimeter from their written digits, with exact halves upward. So
  -0.125 is -0.12, and 1.0049999999999998934 is 1.00. Map coordinates round to the millimeter, with
  halves away from zero.
- A number that matches the `NODATA_value` to the precision of a 32-bit float is a missing reading.
  Any other height that's more than 9 km from sea level is refused, since it must be an undeclared
  mark for one.
- A permit with no heights at all is refused. So is a second `--permit` or `--site`, and any limit
  that's `null`.

### Findings
- Cells that share a side or a corner are connected.
- Ground beyond the footprint still holds water, carries it away and surrounds spikes.
- A hollow that reaches into the footprint is reported whole. Hollows that merge before they spill
  are one. Water whose only cells in the footprint are set aside isn't a hollow or a possible hollow.
- Footprint that lies past the survey's grid is one unsurveyed area with any gap in the footprint
  that it touches. Gaps beyond the footprint are reported as one total, of the survey's own cells.
- Nothing beside a gap or the grid's edge is a spike.
- A spike, or a gap beyond the footprint, only affects the exit code through a possible hollow.
- A spike in an `--earlier` survey is left out of the volumes moved, and isn't listed.
- A spike is marked as seen before if it overlaps one that points the same way, up or down, in an
  `--earlier` or `--waste` survey.

### The report and the plan
- Findings of a kind, and the cores of a finding, are listed with the largest volume first. Ties go
  to the larger area, and then to the one that's met first, row by row from the northwest.
- If a site has both a gap in its footprint and a possible hollow, the result line names the gap.
- The plan covers the survey's grid, and grows just enough to show any footprint that lies past it.
  Its caption describes the cells that it covers.
- The plan draws every listed finding, with possible hollows beneath the others. It labels the first
  20 findings of each kind, and the first 20 cores of each kind that have rows, in the report's
  order.
- Labels that share a location each get a line, and the dots there are drawn as rings around one
  another, one for each kind and for a spill point. A core's label is also clear of its finding's.
  Other labels may overlap.
- A label near the eastern edge goes to the west of its dot, and one near the top moves down, so
  that it's wholly on the page. The legend moves down if a label would run into it.
