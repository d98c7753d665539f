# Landfill Surface Survey Check

Compares a landfill's surveyed surface with its permitted shape. It lists overfilled areas, steep
faces, thin cover and hollows where rain would collect, each with a location, area, depth and
volume. Lone spikes are set aside, and cells with no reading are reported as unsurveyed.

## Running it
This builds the program, makes up a site, and checks it:

    stet build
    python3 example/make_site.py tmp/demo
    cd tmp/demo
    ../main survey.asc --permit permit.asc --site site.json --waste waste.asc --earlier earlier.asc

It prints [this report](example/report.txt). Add `--svg > plan.svg` for a plan of the findings.

| Input | What it is |
|-|-|
| `SURVEY` | The survey to check. |
| `--permit` | The permitted top surface. Its cells that have a height are the *footprint*, where the limits apply. |
| `--site` | The site's limits, as a JSON object. |
| `--waste` | An earlier survey of bare waste, clipped to the area that has to be covered. Cover is only checked where one has a reading. Optional, and may be repeated. |
| `--earlier` | Any earlier survey. The report gives the volumes moved since, and marks spikes that were there before. Optional, and may be repeated. |

Grids are Esri ASCII files (`gdal_translate -of AAIGrid`), with heights and coordinates in meters.
They all have to cover the same cells, whose size is a whole number of centimeters. A missing reading
is `nan` or the file's `NODATA_value`, which is -9999 if it gives none.

| Limit | Default | Meaning |
|-|-|-|
| `max_slope` | required | Such as `"3H:1V"` or `"25%"`. |
| `min_cover_cm` | required | The least soil over the waste, measured vertically. |
| `tolerance_cm` | 0 | An area that's nowhere deeper than this is counted, but isn't a violation. Set it to the survey's accuracy. |
| `min_spike_height_cm` | 100 | How far a spike stands out from the ground on every side. |
| `max_spike_area_m2` | 40 | The largest raised spike of several cells. A pit is a spike only if it's one cell. |

The exit code is 0 for no violations, 1 for violations, 2 for bad input or lost output, and 3 if
none were found but part of the footprint is unsurveyed.

## Reading the report
A finding's location is the center of its deepest cell. Its volume is the sum of each cell's depth
times its area, and isn't rounded.

| Finding | A cell's depth is |
|-|-|
| Overfill | its height above the permit |
| Steep face | the cut that would bring it within the slope limit, so the area includes the ground behind the face that would have to go |
| Thin cover | the soil that it lacks |
| Hollow | the water over it when the hollow is full. The report also says where that spills |
| Spike | its distance from the median height of the ground around it |

The slope limit applies between any two cells of the footprint that are surveyed and not set aside,
even if a gap or outside ground lies between them. A face that crosses the boundary is measured on
its inside part alone. So a drop from the last cell of the footprint to the ground beyond isn't
judged, however steep it is.

Water leaves at the grid's edge, and passes freely through unsurveyed cells. So a gap in a hollow's
floor doesn't hide it, but a gap in its rim may.

## What's proved
- From any cell of a hollow, every route to the grid's edge rises on surveyed ground. From the
  deepest cell, it rises by at least the hollow's depth.
- An area's volume is the exact sum over its cells' depths, and its depth is the greatest of them.
- Grouping marked cells into areas loses none, repeats none and adds none.
- Given a cell's heights, its overfill and its missing cover are exactly what would put it right.
- A cell with no reading gets no depth of overfill, cut or missing cover, and is in no hollow.
- With the same spikes set aside, no height beyond the footprint makes, enlarges or hides a steep
  face. Handing the ground and the footprint to the slope check is only tested.
- The volume raised less the volume lowered is the exact net change over the cells compared.

## What's only tested
- That no hollow is missed or understated, and where each spills, against a plain search.
- That each steep face is found with its whole cut, against a comparison of every pair of cells in
  the footprint. A grade that's over the limit by less than 1.4% of it may pass in some directions,
  as 2.97H:1V may for 3H:1V, and a cut may be short by as much as that allows.
- That areas are connected and whole, and which patches are spikes.
- Reading the files, merging waste surveys, passing depths from one step to the next, the footprint
  and the tolerance, listing unsurveyed areas, and writing the report and the plan.

Four grids of 25 million cells take about 10 seconds and 2.3 GB of memory.
