<svg xmlns="http://www.w3.org/2000/svg" width="1060" height="777" font-family="sans-serif" font-size="14">
<rect width="100%" height="100%" fill="white"/>
<g transform="translate(30 30)">
<g transform="scale(125)" shape-rendering="crispEdges"><path d='M2 2v1h-1v-1z' transform='scale(1)' fill='hsl(40, 15%, 62%)'/>
<path d='M8 2v1h-5v-1zM2 3v1h-1v-1z' transform='scale(1)' fill='hsl(40, 15%, 64%)'/>
<path d='M7 0v1h-7v-1zM8 1v1h-8v-1zM1 2v1h-1v-1zM1 3v1h-1v-1zM8 3v1h-6v-1zM8 4v1h-8v-1z' transform='scale(1)' fill='hsl(40, 15%, 66%)'/>
<path d='' transform='scale(1)' fill='hsl(40, 15%, 68%)'/>
<path d='' transform='scale(1)' fill='hsl(40, 15%, 70%)'/>
<path d='' transform='scale(1)' fill='hsl(40, 15%, 72%)'/>
<path d='' transform='scale(1)' fill='hsl(40, 15%, 74%)'/>
<path d='M8 0v1h-1v-1z' transform='scale(1)' fill='hsl(40, 15%, 76%)'/>
<path d='' transform='scale(1)' fill='hsl(40, 15%, 78%)'/>
<path d='' transform='scale(1)' fill='hsl(40, 15%, 80%)'/>
<path d='' transform='scale(1)' fill='hsl(40, 15%, 82%)'/>
<path d='' transform='scale(1)' fill='hsl(40, 15%, 84%)'/>
<path d='' transform='scale(1)' fill='hsl(40, 15%, 86%)'/>
<path d='' transform='scale(1)' fill='hsl(40, 15%, 88%)'/>
<path d='' transform='scale(1)' fill='hsl(40, 15%, 90%)'/>
<path d='M3 2v1h-1v-1z' transform='scale(1)' fill='hsl(40, 15%, 92%)'/>
<path d='' fill='#e4eedb' opacity='0.8'/>
<path d='M2 1v1h-1v-1zM2 2v1h-1v-1zM2 3v1h-1v-1z' fill='#2ed3dc' opacity='0.25'><title>P1</title></path>
<path d='M2 2v1h-1v-1zM2 3v1h-1v-1z' fill='#2ed3dc' opacity='0.75'><title>P1.1</title></path>
<path d='M8 0v1h-1v-1zM8 1v1h-1v-1z' fill='#d7301f' opacity='0.25'><title>O1</title></path>
<path d='M8 0v1h-1v-1z' fill='#d7301f' opacity='0.75'><title>O1.1</title></path>
<path d='M8 0v1h-1v-1z' fill='#f29e0c' opacity='0.75'><title>S1</title></path>
<path d='M2 2v1h-1v-1zM2 3v1h-1v-1z' fill='#1f78d1' opacity='0.25'><title>H1</title></path>
<path d='M2 2v1h-1v-1z' fill='#1f78d1' opacity='0.75'><title>H1.1</title></path>
<path d='M3 2v1h-1v-1z' fill='#b52cc4' opacity='0.75'><title>X1</title></path>
</g>
<g stroke="white" stroke-width="3" paint-order="stroke" font-weight="bold"><circle cx='187.5' cy='312.5' r='3' fill='#2ed3dc'/><text x='187.5' y='312.5' dx='6' dy='36.0' text-anchor='start'>P1.1</text>
<circle cx='937.5' cy='62.5' r='3' fill='#d7301f'/><text x='937.5' y='62.5' dx='10' dy='-22.0' text-anchor='start'>O1.1</text>
<circle cx='187.5' cy='312.5' r='3' fill='#1f78d1'/><text x='187.5' y='312.5' dx='6' dy='-22.0' text-anchor='start'>H1.1</text>
<circle cx='187.5' cy='312.5' r='7' fill='#2ed3dc'/><text x='187.5' y='312.5' dx='6' dy='20'>P1</text>
<circle cx='937.5' cy='62.5' r='7' fill='#d7301f'/><text x='937.5' y='62.5' dx='10' dy='-6'>O1</text>
<circle cx='937.5' cy='62.5' r='3' fill='#f29e0c'/><text x='937.5' y='62.5' dx='10' dy='10'>S1</text>
<path d='M187.5 312.5L437.5 312.5' stroke='navy' stroke-width='1'/><circle cx='437.5' cy='312.5' r='3' fill='navy'/><circle cx='187.5' cy='312.5' r='3' fill='#1f78d1'/><text x='187.5' y='312.5' dx='6' dy='-6'>H1</text>
<circle cx='312.5' cy='312.5' r='3' fill='#b52cc4'/><text x='312.5' y='312.5' dx='6' dy='-6'>X1</text>
</g>
<g transform="translate(0 625)"><text y='80'>8 x 5 cells of 1.00 m from 0.000 E, 0.000 N. North is up, and higher ground is lighter.</text><circle cx='6' cy='23' r='6' fill='#d7301f'/><text x='17' y='28'>Overfill</text><circle cx='154' cy='23' r='6' fill='#f29e0c'/><text x='165' y='28'>Steep faces</text><circle cx='302' cy='23' r='6' fill='#1a9850'/><text x='313' y='28'>Thin cover</text><circle cx='450' cy='23' r='6' fill='#1f78d1'/><text x='461' y='28'>Hollows</text><circle cx='598' cy='23' r='6' fill='#2ed3dc'/><text x='609' y='28'>Possible hollows</text><circle cx='746' cy='23' r='6' fill='#b52cc4'/><text x='757' y='28'>Spikes set aside</text><circle cx='894' cy='23' r='6' fill='#222222'/><text x='905' y='28'>Unsurveyed</text><circle cx='6' cy='49' r='6' fill='navy'/><text x='17' y='54'>Spill point</text><text y='106'>A finding's real cores are in full color, and the rest of it is paler. Findings taken for noise aren't drawn.</text></g>
</g>
</svg>
