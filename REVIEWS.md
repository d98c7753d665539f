# Reviews

## 2027-01-09, at 8410fe5
Unless a case says otherwise, cells are 1 m, grids start at 0 E, 0 N, columns and rows count from 0
at the northwest, and the limits are `{"max_slope": "3H:1V", "min_cover_cm": 30, "tolerance_cm": 5}`.

### Bugs
**1. A banked hole is set aside as a vehicle unless the ground is exactly level, and passes.**
- Input: a permit of 11 x 11 cells at 100.50 m. The survey falls 2% to the east, at
  `100 - 0.02 * column`. The 16 cells on the border of columns and rows 3 to 7 are 1.50 m higher. So
  they're a closed bank, with 3 x 3 cells of untouched ground inside it.
- Right answer: exit 1, with an overfill of 14.40 m³, a steep face of 18.72 m³ and a hollow of
  13.14 m³ that's 1.48 m deep, as the program gives with `"max_spike_area_m2": 0`. README.md says
  "A raised patch with ground showing through its middle isn't a spike", and NOTES.md that "a hole
  with a bank around it is checked as ground, bank and all".
- What it did: exit 0, with no overfill, steep face or hollow. Bank and floor are one spike of 25 m²,
  "possibly a vehicle or noise".
- The same bank on ground that's all at 100 m gives three violations. Lower one cell beside it
  (column 2, row 2) by 1 cm, and that passes too. On a side slope of 4H:1V, under a permit 0.50 m
  above it, the site passes even with the floor dug 0.30 m into the ground.

**2. Minor: on the plan, one finding's dot and label are printed over another's.**
- Input: `--svg`, with a permit of 41 x 41 cells at 102 m. The survey is at 100 m, with a cone 5 m
  high and 10 m in radius on the middle cell. The report lists O1 and S1, both at its peak.
- Right answer: both can be found on the plan. NOTES.md says that it "labels the first 20 of each
  kind", and a heap that's both too high and too steep is an ordinary fault.
- What it did: both dots are `cx='500.0' cy='500.0' r='3'`, and both labels are
  `x='500.0' y='500.0' dx='6' dy='-6'`. So S1's dot hides O1's, and "S1", with its white outline, is
  on top of "O1". O1's whole area is under S1's too. This was read from the SVG, not from a picture.

### For the owner to decide
Each was run. README.md or NOTES.md allows all but the last, but they could hurt.
- **Should the report list spikes in a waste survey?** Take a block of waste of 6 x 6 m that stands
  1.5 m above the rest, with soil filled level with its top. It's bare, but the result is "no
  violations", with no spike listed. The only sign is "cover checked on 364 m²" of 400.
- **Should it say when waste goes unchecked?** Bare waste beyond the footprint, or past the survey's
  grid, passes. A waste survey with a wrong corner, which shares one cell with the survey, is now
  accepted, and gives "no violations" with cover checked on 1 m².
- **Should a spike that may be real still pass?** A block of 36 m² that's 9.5 m over the permit, and
  is in an earlier survey too, exits with 0. It's listed as "may be real".
- **Should a gap that runs in from the grid's edge give a warning?** Three missing cells beyond the
  footprint turn a pond of 39.20 m³ over the whole footprint into exit 0.
- **Should noise cores be added together?** With noise limits of 10 m² and 30 cm, 1 cm of soil on
  225 m² of 400, in 25 squares, exits with 0.
- **Are these still wanted?** A diagonal berm that's one cell wide holds no water. A drop of 10 m
  just past the footprint passes, and so does a face of 2.97H:1V. A truck's blurred edge is reported
  as overfill and a steep face.
- **Should a grid with no final newline be refused?** A file that's cut inside its last number is
  accepted. With 100.25 cut to 1, a level site of 400 m² gets a steep face of 37,636.79 m³.

### What else was tried, with no bug found
- 10,000 random sites against a separate model in Python, with grids of other extents on every side,
  corner and center headers, gaps, spikes, noise limits, and several waste and earlier surveys. Rows,
  exit codes, volumes moved and the places of the plan's shapes all matched, and margins changed
  neither report nor plan. The model took its rules for spikes and slope distances from the code. On
  two sites, tied hollows came in another order, since a gap under water counts as met first.
- Corners at and just past each limit for acceptance. Odd numbers, marks for missing readings, line
  ends, limits and file names. Empty, doubled and cut files, a pipe and a full disk.
- 25 million noisy cells with a million findings (16 s, 2.3 GB), 9 million cells full of spikes and
  gaps (6 s), and a survey and permit of a million cells each that cross at one cell.
