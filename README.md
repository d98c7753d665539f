# Landfill Surface Survey Check

This command is for a landfill's engineer, who gets a grid of ground heights after each aerial
survey. It compares that surface with the permitted shape and the site's limits. It lists overfilled
areas, steep faces, thin cover and hollows where rain would collect, each with a location, area,
depth and volume. It sets aside lone spikes, which may be vehicles, and reports cells with no
reading as unsurveyed. It warns if either may be holding water back.

How faults are found and measured, and how they decide the result, is [proved](#whats-proved) for
grids of any size. Reading the files, recognizing vehicles, and writing the report and the plan are
[only tested](#whats-only-tested).

## Trying it
You need Stet, and Python 3 to make up a site. From this folder, these commands build the program,
write the site's files and check them:

    stet build
    python3 example/make_site.py tmp/demo
    cd tmp/demo
    ../main survey.asc --permit permit.asc --site site.json --waste waste.asc --earlier earlier.asc

The site has one fault of each kind, so the command exits with 1. Here is part of
[its report](example/report.txt):

    Survey     240 x 160 cells of 1.00 m from 512000.000 E, 4180000.000 N
    Footprint  30,800 m², with cover checked on 1,300 m²
    Limits     slope 3H:1V, cover 30 cm, tolerance 5 cm

    Overfill: 1 area, 698 m², 350.23 m³
           Easting     Northing  Area m²  Depth m  Volume m³
    O1  512079.500  4180080.500      698     1.43     350.23

    …

    Hollows: 1 area, 129 m², 29.01 m³
           Easting     Northing  Area m²  Depth m  Volume m³
    H1  512159.500  4180065.500      129     0.61      29.01  spills at 210.27 m over 512160.500 E, 4180055.500 N

    Spikes set aside: 1 area, 24 m², 76.91 m³
           Easting     Northing  Area m²  Depth m  Volume m³
    X1  512121.500  4180104.500       24     3.26      76.91  possibly a vehicle or noise

    …

    Not listed: 24 areas within the tolerance.
    Result: 4 violations.

O1 is a heap that stands up to 1.43 m above the permit, and 350.23 m³ of it would have to go. H1 is
a dip that would hold 29.01 m³ of water. X1 is a parked truck, which isn't counted as a violation.

To get a plan of the findings in place of the report, add `--svg > plan.svg` to the last command.

## Checking your own site
The command needs a survey, a permit and the site's limits. `--waste` and `--earlier` are optional,
and you can repeat them.

| Input | What it is |
|-|-|
| `SURVEY` | This is the survey to check. |
| `--permit` | This is the permitted top surface. Its cells that have a height are the *footprint*, where the limits apply. |
| `--site` | This file has the site's limits. |
| `--waste` | This is an earlier survey of bare waste, clipped to the area that has to be covered. Cover is only checked where one has a reading. It also marks spikes that were there before. |
| `--earlier` | This is any earlier survey. The report gives the volumes moved since, and marks spikes that were there before. |

Grids are Esri ASCII files (`gdal_translate -of AAIGrid`), with heights and coordinates in meters. A
cell's size is a whole number of centimeters. A missing reading is `nan` or the file's
`NODATA_value`, which is -9999 if it gives none. The grids have to
[line up](#which-grids-are-accepted), but needn't have the same extent.

The limits are a JSON object, such as this one:

    {"max_slope": "3H:1V", "min_cover_cm": 30, "tolerance_cm": 5}

| Limit | Default | Meaning |
|-|-|-|
| `max_slope` | required | No slope may be steeper than this. Write it as `"3H:1V"` or `"25%"`. |
| `min_cover_cm` | required | The soil over the waste has to be this deep, measured vertically. |
| `tolerance_cm` | 0 | An area that's nowhere deeper than this is counted, but isn't a violation. Set it to the survey's accuracy. |
| `min_spike_height_cm` | 100 | A spike has to stand out this far from the ground on every side. |
| `max_spike_area_m2` | 40 | No spike is larger than this, up or down, in any survey, even if it's one cell. With 0, nothing is set aside. A pit is a spike only if it's one cell. |
| `max_noise_area_m2` | none | A fault's core may be taken for [survey noise](#telling-faults-from-noise) if it's no larger than this. |
| `max_noise_depth_cm` | none | It also has to be no deeper than this. Give both noise limits, or neither. |

The exit code tells a script the result:

| Code | Meaning |
|-|-|
| 0 | The site has no violations. |
| 1 | The site has violations. |
| 2 | The input was refused, or the output was lost. |
| 3 | No violation was found, but part of the footprint is unsurveyed, or there's a possible hollow. |

## Reading the report
A finding's location is the center of its deepest cell. Its volume is the sum of each cell's depth
times its area, and isn't rounded.

| Finding | A cell's depth is |
|-|-|
| Overfill | its height above the permit |
| Steep face | the cut that would bring it within the slope limit, so the area includes the ground behind the face that would have to go |
| Thin cover | the soil that it lacks |
| Hollow | the water over it when the hollow is full. The report also says where that spills |
| Possible hollow | the water over it, if spikes or gaps hold it back. The report also says how high it may fill |
| Spike | its distance from the median height of the ground around it |

The first four are violations. A [possible hollow](#possible-hollows) is a warning, and a spike is
left out of every check.

## Telling faults from noise
A noisy survey shows many small faults that aren't there. The two noise limits keep those out of the
result.

With the noise limits, each overfill, steep face, thin cover, hollow and possible hollow is searched
for *cores*. A core is a whole connected group of its cells that are each deeper than the tolerance.
It's *noise* if its area and its greatest depth are both at or under the limits, and otherwise it's
*real*. A core of thin cover that has any bare waste is always real.

A finding with a real core is listed whole. Its real cores follow it as O1.1, O1.2 and so on, unless
one is the whole finding. They're measured like findings, and add nothing to the totals. On the plan
they're in full color, and the rest of the finding is paler.

A finding with no real core is *taken for noise*. It isn't listed or drawn, and doesn't affect the
result or the exit code. The table "Taken for noise" adds these up for each kind.

**To choose the limits,** keep the tolerance at the survey's accuracy, and check ground that you
know is sound with both limits at 0, which lists every core. Set each limit a little above the
largest area and the greatest depth among those cores, and no higher than a fault that you could
leave unmended. A larger site has larger cores by chance, and so does noise that comes in clumps.
As a guide, take cells of 1 m, each with its own 3 cm of noise (one standard deviation), and a
tolerance of 5 cm. A made-up site of 100 hectares that's built to its permit then passes with 10 m²
and 20 cm. Cover is the difference of two surveys, so it's noisier, and may need more.

That guide doesn't hold for sides that are built at the slope limit. With sides 20 m high at 3H:1V,
the same site has a steep face of about 20 hectares. With 10 m² and 30 cm, it still fails at a
tolerance of 10 cm, and passes at 15 cm. The noise limits can also
[hide real faults](#what-the-noise-limits-can-hide).

## Time and memory
Four grids of 25 million cells take about 10 seconds and 2.3 GB of memory. A spike or an inland gap
in the survey adds about 3 seconds and 0.2 GB, since the water is then worked out twice. The
noise limits add about half a second. A waste or earlier survey costs by the part of the survey's
grid that it covers, so 50 small ones take about the same time and memory as one file for the same
ground.

## The fine print

### Slopes, water and cover
The slope limit applies between any two cells of the footprint that are surveyed and not set aside,
even if a gap or outside ground lies between them. A face that crosses the boundary is measured on
its inside part alone. So a drop from the last cell of the footprint to the ground beyond isn't
judged, however steep it is.

Water leaves at the grid's edge, and passes freely through unsurveyed cells, spikes that are set
aside, and the corners between cells. So a gap or a vehicle on a hollow's floor doesn't hide it, but
one on its rim may. That's what possible hollows warn of.

Bare waste lacks just `min_cover_cm`, however far the ground has sunk. So with `--waste`, a
`tolerance_cm` that's as large as that or larger is refused, unless `min_cover_cm` is 0.

### Which grids are accepted
A `--permit`, `--waste` or `--earlier` grid is accepted if all of these are true, and is otherwise
refused with exit code 2. No grid is ever shifted or resampled.
- It has the survey's cell size.
- Its southwest corner is a whole number of cells from the survey's, both east and north, with
  coordinates rounded to the millimeter.
- It shares at least one cell with the survey's grid, with a reading or not.

Cells are matched by their place on the map. Adding a margin of missing readings around an accepted
grid makes no difference.

| Grid | Where it stops short of the survey | Where it has heights past the survey |
|-|-|-|
| `--permit` | The ground is beyond the footprint. | **That footprint is unsurveyed,** so the site can't exit with 0. The plan grows to show it. |
| `--waste` | No cover is measured from it. | They're trimmed off, before its spikes are found. |
| `--earlier` | The ground isn't compared with it. | They're trimmed off, before its spikes are found. |

The "Survey" line describes the survey's own grid, and the "Footprint" line the permit's whole
footprint. Elsewhere on this page, the grid's edge is the survey's.

### Possible hollows
A *patch* is a connected group of cells that are unsurveyed or set aside, inside the footprint or
not. Suppose that each stands as high as the highest surveyed cell that touches it. Water that's
then held is a *possible hollow* if it stands higher than it does with the patches open, covers a
surveyed cell of the footprint, and is somewhere deeper than the tolerance. It's measured whole,
over its surveyed cells that aren't set aside, and isn't a violation. The rule has limits:
- **A patch with a cell on the grid's edge still lets water through,** however far inland it runs. A
  pond behind one isn't reported, and if that patch is beyond the footprint, the site can pass.
- The real ground may be lower than is supposed. So a truck that's parked in a sound ditch gives a
  warning, and so can a wide gap on a slope, which is all taken to be as high as its uphill side.
- The real ground may be higher. A berm whose crest is wholly hidden can hold more than is reported,
  or hold water where none is reported. A hollow that lies wholly within a patch isn't seen.
- A possible hollow may take in a listed hollow that spills lower, so their volumes can't be added.

### What the noise limits can hide
They can hide any of these:
- Any real fault that's within both limits, such as a small puddle, or cover that's thin but not
  bare. With a depth limit that's as large as the cover, 1 cm of soil on a small area passes.
- A core that a gap or a spike splits in two. Each part is judged alone, and both may be noise. So
  may the part that's left where a gap, a spike or the footprint's boundary cuts a fault short.
- A wide fault that's about as deep as the tolerance, which noise can break into many small cores.
- Any number of noise cores, since they're never added together. One finding that's taken for noise
  may be far larger than the area limit, so watch that table's areas and volumes.

A noise core in a listed finding gets no row, but is still in that finding's area and volume.

### Banks and vehicles
An *island* is a small group of cells that a sudden step parts from the ground on every side. In any
survey, a raised island isn't a spike if either of these is true. It's then checked as ground, bank
and all.
- It encloses a cell that isn't its own, so that every route from there to the grid's edge crosses
  the island. Routes cross corners, as water does.
- Any of its cells stands less than half of `min_spike_height_cm`, or less than 1 cm, above either
  of that cell's *ground lines*. One runs along its row and one along its column, straight between
  the heights of the nearest cells outside the island on either side. Nothing is rounded.

Heights can't always tell a bank from a truck's open bed, so the rule has limits:
- **A banked pond that fits in the spike area still passes as a vehicle if its whole floor is at
  least half the spike height above those lines.** That can be a floor that's been filled, one on a
  knoll, or the surface of water that's already standing there.
- A bank around a larger floor may be set aside if it isn't closed: if it has a notch that's lower
  than the spike height, or two of its cells only meet at a corner. Water that it holds below the
  notch is then only a possible hollow.
- A vehicle is checked as ground if its bed is lower than that, if the ground shows through it, or
  if it stands in a dip that's deep enough. It may then be reported as a violation. In a waste
  survey it may give thin cover, and in an earlier survey it counts in the volumes moved.

### Other limits
- **A waste survey's gaps and spikes aren't listed.** They reduce the area checked for cover. So a
  bare block of waste that's the size of a truck can pass, though if it's still a spike, its row
  says that it may be real. So can a site whose waste survey has one reading. Where another waste
  survey has a reading there, cover is measured from that, even if it's older and lower, and counts
  as checked.
- **Water crosses corners,** so a diagonal berm that's one cell wide holds nothing.
- **A vehicle's blurred edge is checked as ground.** A truck that covers part of its outer cells
  leaves them raised, and they may be reported as a steep face.
- **The slope's margin is 1.4%.** A face of 2.97H:1V may pass a limit of 3H:1V if it runs in certain
  directions.
- **Only the count of a grid's heights is checked.** So ragged lines are accepted, and so is a file
  that's cut inside its last number.
- **A heap beyond the footprint may go unmentioned,** unless you give `--earlier`.

## What's proved
The proofs hold for grids of any size. They start from the grids and limits as they were read, with
the waste and earlier surveys already trimmed to the survey, and padded by a cell where they stop
short of it. They end at the findings and the verdict, before those are printed.

**Nothing is proved about the ground under a spike,** in the survey or in a waste survey. A site can
pass with overfill, a steep face, a pond or bare waste there.

The list below uses these words:
- A cell is *judged* if it's in the footprint, has a reading and isn't set aside as a spike.
- The *waste* at a cell is the highest reading that the waste surveys have there, once their spikes
  are left out. A cell with no such reading isn't checked for cover.
- A finding is *found* if it's listed or taken for noise.
- A cell's *allowance* for a kind of fault is the tolerance. In a finding of that kind that's taken
  for noise, it's the noise depth, if that's larger.
- Gaps and spikes let water through, except where the patches are said to be *closed*. Then they
  stand at their supposed heights, but one that reaches the grid's edge still lets water through.

### The verdict
These claims are in [src/verdicts.stet](src/verdicts.stet).
- If no violation is listed:
  - No judged cell is overfilled, under standing water or short of cover by more than its allowance.
    Nor is one too high above another by more than that, apart from the slope's margin, below.
  - With noise limits, no connected group of judged cells that's larger than the noise area is all
    overfilled, all in need of a cut or all short of cover, by more than the tolerance.
  - With noise limits, no pond that covers a judged cell is larger or deeper than they allow. Here a
    pond is a connected group of surveyed cells, not set aside, that are each under more water than
    the tolerance.
- A judged cell that's no higher than the waste makes the site fail, whatever the tolerance and the
  noise limits, unless no cover is required.
- If every judged cell keeps to the permit and the limits, and sheds its water, no violation is
  listed.
- A site with no violation passes exactly if its whole footprint was surveyed and no possible hollow
  is listed. That includes any footprint past the survey's grid.
- If a site passes, the two rules above on standing water and ponds also hold with the patches
  closed. A site only gets the warning of a possible hollow if a judged cell holds water with them
  closed.

### Other extents
These claims are in [src/alignment.stet](src/alignment.stet).
- Two grids are said to fit if they have a cell that's the same square of ground, and never
  otherwise.
- Trimming and padding a grid keeps each height that's within the survey's grid at its own place on
  the map, and makes up none. The checks use the permit in that form. That the command trims and
  pads each waste and earlier survey, and refuses a grid that doesn't fit, is only tested.
- A margin of missing readings makes no difference to a grid once it's trimmed and padded. That it
  makes none to the report or the plan is only tested.

### The findings
- An overfilled, steep or thinly covered area is found exactly if it's somewhere deeper than the
  tolerance. It's connected and whole, and no cell is found twice for one kind of finding.
- A hollow is found, once, exactly if it reaches into the footprint and is deeper than the
  tolerance.
- A finding's volume is the exact sum over its cells' depths, and its depth is the greatest of them.
- Each cell of the footprint with no reading is listed once as unsurveyed, even if it's past the
  survey's grid. The survey's gaps beyond the footprint are counted. A cell with no reading is in no
  violation.

### Noise
- With noise limits, each violation and possible hollow that's found has all of its real cores, once
  each, and no others. Each is connected, whole and measured exactly.
- Such a finding is listed exactly if it has a real core. A spike or a gap is never taken for noise,
  and without noise limits nothing is.
- What's found obeys the rules above whatever the noise limits are. That its totals match those of a
  second run without them is only tested.

### Overfill and cover
- A cell's overfill and its missing cover are exactly what would put it right.
- Cover is measured from the waste at that cell, and never from a made-up height. Only lone spikes
  are left out of a waste survey.

### Steep faces
- No cut is deeper than the limit calls for, along the straight line to some other judged cell.
- Each cut is whole, to within a centimeter and a margin. A grade that's over the limit by less than
  1.4% of it may pass in some directions, as 2.97H:1V may for 3H:1V, and a cut may be short by as
  much as that allows. Rounding adds about 1 cm for each million cells of distance.
- With the same spikes set aside, no height beyond the footprint makes, enlarges or hides a steep
  face.

### Hollows
- A surveyed cell that isn't set aside is in a hollow exactly if every route to the grid's edge
  crosses higher ground. Its depth is exactly how far the water has to rise, which is to the spill
  level. No supposed height makes or changes a hollow, or any other violation.
- The spill point is surveyed ground at that level. The overflow gets away from it without rising,
  or passing back through the hollow.
- A hollow that covers no gap is connected and whole, and touches its spill point. For one that
  covers a gap, it's only tested that the right parts are joined, and that the spill point is on
  their rim.

### Possible hollows
- Closing the patches changes no reading. A patch that reaches the edge stays open, and any other
  gets the height of the highest surveyed cell that touches it.
- A possible hollow's level is exactly where water stands on its cells with the patches closed. On
  at least one of them, that's higher than it stands with the patches open.
- Each surveyed cell whose water is raised in that way is in just one possible hollow. That's found,
  once, exactly if it reaches into the footprint and is deeper than the tolerance.
- Its depth and volume come from surveyed heights alone, and it leaves out no surveyed cell that's
  beside it and under its level. It's only tested that it's one sheet of water, and that its parts
  are joined across a patch that's under water.

### Spikes
- Only lone spikes are set aside, and each is listed once. Each is within the area limit, and is
  one cell or a raised island. On every side it's parted from surveyed ground by a step that's at
  least the spike height and steeper than the slope limit.
- A raised spike encloses no cell. Each of its cells is above the lowest ground around it, and at
  least half the spike height above both of its ground lines.
- If a survey is one even slope apart from a closed bank, no spike takes in the whole bank, whatever
  the limits, and though the heights are rounded. That no part of a bank of even height is set aside
  is only tested.
- A spike is measured from the height of a cell beside it. That this is the median is only tested.

### Volumes moved
- Given two surveys, each volume raised or lowered is the exact sum over the cells that both have.
  That the command compares the right two, place for place and with their spikes left out, is only
  tested.

### What the proofs rely on
The claims and the code share `Frame.row`, `Frame.column` and `Frame.is_edge`, which tests compare
with plain searches. The claims are about runs that finish. It isn't proved that the program always
does: some indexes, sums and sizes are checked as it runs, and it stops if one is wrong.

## What's only tested
Tests, and no proofs, check the points that are marked so above, and these:
- A vehicle is found and set aside. One that's missed is checked as ground.
- Raising every height by whole centimeters changes no finding.
- The files and the limits are read correctly, a tolerance that's too large is refused, and each
  verdict gives its exit code.
- In the report, each listed finding has one row with its own numbers, and the right cores get rows.
  The totals add up, including those for noise.
- The plan has the right extent, shapes, spill lines, legend and backdrop. Each label is on the page,
  and hides no other at its location.
- The findings and cores come in the right order, unsurveyed cells are grouped and located
  correctly, and spikes get the right remarks.
- The areas compared and checked for cover are right, and so is the number of areas within the
  tolerance.

## Working on it
[NOTES.md](NOTES.md) has the rules that a change has to keep. To check one, run
`stet prove --thorough` and then `stet test --thorough --scripts`.

Start reading at `run` in [src/inspection.stet](src/inspection.stet), which calls each check. The
lemmas behind the claims are in src/proofs/. Each module's tests are beside it, and those that run
the whole command are in src/main.tests and src/command/. The tests share small grids
(sketches.tests), random sites (sites.tests) and slow models (models.tests). The scripts in test/ run
the built program on the example and on large grids.
