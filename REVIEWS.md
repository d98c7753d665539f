# Reviews
Bugs 1 to 3 below have been fixed. So have the memory that small waste surveys took, the remark on a
spike that's in a waste survey, and labels that ran off the plan. The owner has left the other points
as they are.

## 2027-01-09, at 8410fe5
Unless a case says otherwise, cells are 1 m, grids start at 0 E, 0 N, columns and rows count from 0
at the northwest, and the limits are `{"max_slope": "3H:1V", "min_cover_cm": 30, "tolerance_cm": 5}`.

### Bugs
**1. A banked hole is set aside as a vehicle unless the ground is exactly level, and passes.**
- Input: a permit of 11 x 11 cells at 100.50 m. The survey falls 2% to the east, at
  `100 - 0.02 * column`. The 16 cells on the border of columns and rows 3 to 7 are 1.50 m higher. So
  they're a closed bank, with 3 x 3 cells of untouched ground inside it.
- Right answer: exit 1, with an overfill of 14.40 m³, a steep face of 18.72 m³ and a hollow of
  13.14 m³ that's 1.48 m deep, as the program gives with `"max_spike_area_m2": 0`. README.md says
  "A raised patch with ground showing through its middle isn't a spike", and NOTES.md that "a hole
  with a bank around it is checked as ground, bank and all".
- What it did: exit 0, with no overfill, steep face or hollow. Bank and floor are one spike of 25 m²,
  "possibly a vehicle or noise".
- The same bank on ground that's all at 100 m gives three violations. Lower one cell beside it
  (column 2, row 2) by 1 cm, and that passes too. On a side slope of 4H:1V, under a permit 0.50 m
  above it, the site passes even with the floor dug 0.30 m into the ground.

**2. Minor: on the plan, one finding's dot and label are printed over another's.**
- Input: `--svg`, with a permit of 41 x 41 cells at 102 m. The survey is at 100 m, with a cone 5 m
  high and 10 m in radius on the middle cell. The report lists O1 and S1, both at its peak.
- Right answer: both can be found on the plan. NOTES.md says that it "labels the first 20 of each
  kind", and a heap that's both too high and too steep is an ordinary fault.
- What it did: both dots are `cx='500.0' cy='500.0' r='3'`, and both labels are
  `x='500.0' y='500.0' dx='6' dy='-6'`. So S1's dot hides O1's, and "S1", with its white outline, is
  on top of "O1". O1's whole area is under S1's too. This was read from the SVG, not from a picture.

### For the owner to decide
Each was run. README.md or NOTES.md allows all but the last, but they could hurt.
- **Should the report list spikes in a waste survey?** Take a block of waste of 6 x 6 m that stands
  1.5 m above the rest, with soil filled level with its top. It's bare, but the result is "no
  violations", with no spike listed. The only sign is "cover checked on 364 m²" of 400.
- **Should it say when waste goes unchecked?** Bare waste beyond the footprint, or past the survey's
  grid, passes. A waste survey with a wrong corner, which shares one cell with the survey, is now
  accepted, and gives "no violations" with cover checked on 1 m².
- **Should a spike that may be real still pass?** A block of 36 m² that's 9.5 m over the permit, and
  is in an earlier survey too, exits with 0. It's listed as "may be real".
- **Should a gap that runs in from the grid's edge give a warning?** Three missing cells beyond the
  footprint turn a pond of 39.20 m³ over the whole footprint into exit 0.
- **Should noise cores be added together?** With noise limits of 10 m² and 30 cm, 1 cm of soil on
  225 m² of 400, in 25 squares, exits with 0.
- **Are these still wanted?** A diagonal berm that's one cell wide holds no water. A drop of 10 m
  just past the footprint passes, and so does a face of 2.97H:1V. A truck's blurred edge is reported
  as overfill and a steep face.
- **Should a grid with no final newline be refused?** A file that's cut inside its last number is
  accepted. With 100.25 cut to 1, a level site of 400 m² gets a steep face of 37,636.79 m³.

### What else was tried, with no bug found
- 10,000 random sites against a separate model in Python, with grids of other extents on every side,
  corner and center headers, gaps, spikes, noise limits, and several waste and earlier surveys. Rows,
  exit codes, volumes moved and the places of the plan's shapes all matched, and margins changed
  neither report nor plan. The model took its rules for spikes and slope distances from the code. On
  two sites, tied hollows came in another order, since a gap under water counts as met first.
- Corners at and just past each limit for acceptance. Odd numbers, marks for missing readings, line
  ends, limits and file names. Empty, doubled and cut files, a pipe and a full disk.
- 25 million noisy cells with a million findings (16 s, 2.3 GB), 9 million cells full of spikes and
  gaps (6 s), and a survey and permit of a million cells each that cross at one cell.

## 2027-01-09, at 872f273
A second review of the same code, which looks where the first didn't. It uses the same cells, corner
and limits unless a case says otherwise. The two bugs above are still open.

### Bugs
**3. Minor: a face that's built right at the slope limit fails if it crosses a height of zero.**
- Input: `{"max_slope": "4H:1V", "min_cover_cm": 30}`, so the tolerance is its default of 0. One
  grid of 3 x 3 cells is both survey and permit, and each of its rows is `-0.125 0.125 0.375`. That's
  a plane at exactly 4H:1V, as a site by the sea or on a local datum could have.
- Right answer: exit 0, with no steep face. NOTES.md's rule 5 says "Ground that keeps to the permit
  and the limits is never called a violation", and a verdict shouldn't depend on the datum. The same
  plane 1 m higher, at `0.875 1.125 1.375`, passes.
- What it did: exit 1, with a steep face of 6 m² and 0.06 m³ that's 0.01 m deep. On 21 x 21 cells of
  0.5 m, at `0.125 * (column - 10)`, it gave five violations, and none at 100 m higher or lower.
- I only saw it with heights that end in half a centimeter on both sides of zero, and never deeper
  than 1 cm. The proofs start from the heights as they were rounded, so they don't rule it out.

### For the owner to decide
Each was run. None breaks a rule, but they could hurt.
- **How should noise be handled on slopes that are built at the limit?** README.md's guide, that a
  site of 100 hectares with 3 cm of noise passes with 10 m² and 20 cm, held for sides of 4H:1V. With
  sides of 3H:1V that are 20 m high, the same site exits with 1. It has a steep face of 200,741 m²
  and 11,701.63 m³, with a real core of 40,411 m². Without the noise it passes. Following "To choose
  the limits" would set the noise area above 4 hectares, for every kind of fault. With 10 m² and
  30 cm it still failed at a tolerance of 10 cm, and passed at 15 cm, which is half the cover.
- **How many waste surveys should it take?** Each costs as much memory as a whole survey, however
  small it is. With a survey of 25 million cells, 50 waste surveys of 100 x 100 cells (60 KB each)
  took 12.6 GB and 20 s. One file for the same area took 1.6 GB and 7 s. At that rate, about 65
  would fill 16 GB. I didn't run it out of memory.
- **Should the report give the size of what's within the tolerance?** Overfill of 5 cm on 9 hectares
  is 4,500 m³. It exits with 0, and the only sign is "Not listed: 1 area within the tolerance."
- **Should fill beyond the footprint give a warning?** A heap of 615 m³ just outside it, 4.5 m high
  with sides of 2H:1V, exits with 0. Without `--earlier`, the report has no word of it.
- **Should a waste survey mark a spike as seen before?** A bare block of 36 m² that's 1 m over the
  permit, and is at the same height in the waste survey, is "possibly a vehicle or noise". The result
  is "no violations". Only `--earlier` surveys give the remark that it may be real.
- **Should a core that a spike splits be judged as one?** With noise limits of 10 m² and 20 cm, an
  overfill of 14 x 3 m and 20 cm fails. Park a truck of 8 x 3 m on its middle, and the site passes.
- **Should rows of the wrong length be refused?** A grid of 3 x 3 cells with lines of 2, 4 and 3
  numbers is accepted, and the first height on its second line is used at the end of the first row.
- **Are these still wanted?**
  - On 5 m cells, a sinkhole of 100 m³ that's 4 m deep, and 3.5 m into the waste, passes as "a pit,
    possibly noise".
  - A gap of 100 m² in a waste survey counts as checked, from an older one that's 2.5 m lower.
  - A truck with one missing reading at its corner gives two violations, and so do two trucks of
    24 m² side by side. A truck in a sound ditch exits with 3.
  - A pond beyond the footprint is a violation of 100.01 m³ if it covers one cell of it by 1 cm.

### What else was tried, with no bug found
- 4,000 random sites, each also mirrored and transposed with its heights shifted by whole
  centimeters. Every area, depth, volume and exit code stayed the same, and every plan was
  well-formed XML. They had cells from 1 cm to 1,000 km, heights of ±8.9 km, extreme slopes, gaps,
  spikes and noise limits, and none caused a panic.
- 2,000 heights that end in half a centimeter, which all rounded as NOTES.md says. Site files with a
  byte order mark, a doubled key, fractions, commas and huge numbers. Infinite and huge marks for a
  missing reading. Two files after one `--earlier`, a folder and an empty path. README.md's example.
- A berm whose crest is all in a gap, which gave a warning. Overfill of 2 to 4 cm on 4 hectares
  under 3 cm of noise, which was listed.
- One core of 2 million cells among half a million small ones (2 s).
- I had no way to render a plan. By the font's widths, a label such as O12 in the easternmost column
  of a 300-cell plan would lose half its last digit off the page in DejaVu Sans Bold.
