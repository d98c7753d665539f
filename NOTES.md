# Notes

## Open questions
- **Which earlier survey shows the bottom of the cover?** Heights can't tell soil from waste, and a
  guess would pass a bare lift of waste as thick cover. So the engineer names the earlier surveys
  that show bare waste. Where several overlap, cover is measured from the highest.
- **Do the limits apply beyond the permitted footprint?** We assume not, since natural banks and
  stormwater ponds lie there. The footprint is the cells that have a permitted height.
- **How large may a lone spike be?** One cell would miss every vehicle on a fine grid, so it's a
  limit in the site's file, which is about a truck's size by default.

## Rules that must always hold
1. A hollow is reported only if water can't leave it without rising.
2. A volume is the exact sum over its cells, with heights in whole centimeters.
3. A cell with no reading is reported as unsurveyed, and is never treated as ground at zero.
4. No cell in violation is lost, or counted twice for one kind of violation.
5. Ground that keeps to the permit and the limits is never called a violation.
6. Only lone spikes are set aside, and each one in the survey being checked is listed.

## Other rules
- Cells that share a side or a corner are connected, for areas and for water.
- Heights round to the nearest centimeter as they're read, with halves away from zero. Map
  coordinates round to the millimeter.
- A height more than 9 km from sea level is refused, since it must be an undeclared mark for a
  missing reading.
- A permit with no heights at all is refused.
- Ground beyond the footprint still carries water away, and can be the toe of a steep face inside.
- A hollow that reaches into the footprint is reported whole. Hollows that merge before they spill
  are one.
- Unsurveyed cells beyond the footprint are reported as one total, and don't affect the exit code.
- Ground that's now below the surveyed waste counts as having no cover.
- A gap in one waste survey is filled from any other that has a reading there.
- A spike's sides must also be steeper than the slope limit. A patch beside a gap or the grid's edge
  is never a spike.
- The ground under a spike is unknown: no check judges it, and water passes through it as through a
  gap. Spikes don't affect the exit code.
- A spike in a waste survey is leveled to the ground around it, and one in another earlier survey is
  left out of the volumes moved. Only the spikes of the survey being checked are listed.
- Findings of a kind are listed with the largest first. The plan draws them all, and labels the
  first 20 of each kind.
