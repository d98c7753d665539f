# Notes

## Open questions
- **Which earlier survey shows the bottom of the cover?** Heights can't tell soil from waste, and a
  guess would pass a bare lift of waste as thick cover. So the engineer names the earlier surveys
  that show bare waste. Where several overlap, cover is measured from the highest.
- **Do the limits apply beyond the permitted footprint?** We assume not, since natural banks and
  stormwater ponds lie there. The footprint is the cells that have a permitted height.
- **How large may a lone spike be?** One cell would miss every vehicle on a fine grid, so it's a
  limit in the site's file, which is about a truck's size by default.

## Rules that must always hold
1. A hollow is reported only if water can't leave it without rising.
2. A volume is the exact sum over its cells, with heights in whole centimeters.
3. A cell with no reading is reported as unsurveyed, and is never treated as ground at zero.
4. No cell in violation is lost, or counted twice for one kind of violation.
5. Ground that keeps to the permit and the limits is never called a violation.
6. Only lone spikes are set aside, and each one is listed.
