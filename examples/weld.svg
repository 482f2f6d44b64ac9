<svg xmlns="http://www.w3.org/2000/svg" viewBox="0 0 1200 410" font-family="sans-serif" font-size="13">
<rect width="1200" height="410" fill="white"/>
<g font-size="20" font-weight="bold"><text x='80.0' y='34.0' text-anchor='start' fill='#343a40'>REJECT: 3 groups are outside the limits</text>
</g>
<text x='80.0' y='56.0' text-anchor='start' fill='#343a40'>10 indications in 7 groups. Circumference 1916, wall 19.1. All sizes are in mm.</text>

<rect x="80" y="100" width="1080" height="240" fill="#f1f3f5" stroke="#343a40"/>
<text x='12.0' y='104.0' text-anchor='start' fill='#343a40'>outer</text>
<text x='12.0' y='344.0' text-anchor='start' fill='#343a40'>inner</text>

<path stroke='#d5dade' d='M80.0 100v240'/><text x='80.0' y='92.0' text-anchor='middle' fill='#343a40'>0</text>
<path stroke='#d5dade' d='M192.7 100v240'/><text x='192.7' y='92.0' text-anchor='middle' fill='#343a40'>200</text>
<path stroke='#d5dade' d='M305.5 100v240'/><text x='305.5' y='92.0' text-anchor='middle' fill='#343a40'>400</text>
<path stroke='#d5dade' d='M418.2 100v240'/><text x='418.2' y='92.0' text-anchor='middle' fill='#343a40'>600</text>
<path stroke='#d5dade' d='M530.9 100v240'/><text x='530.9' y='92.0' text-anchor='middle' fill='#343a40'>800</text>
<path stroke='#d5dade' d='M643.7 100v240'/><text x='643.7' y='92.0' text-anchor='middle' fill='#343a40'>1000</text>
<path stroke='#d5dade' d='M756.4 100v240'/><text x='756.4' y='92.0' text-anchor='middle' fill='#343a40'>1200</text>
<path stroke='#d5dade' d='M869.1 100v240'/><text x='869.1' y='92.0' text-anchor='middle' fill='#343a40'>1400</text>
<path stroke='#d5dade' d='M981.9 100v240'/><text x='981.9' y='92.0' text-anchor='middle' fill='#343a40'>1600</text>
<path stroke='#d5dade' d='M1094.6 100v240'/><text x='1094.6' y='92.0' text-anchor='middle' fill='#343a40'>1800</text>
<path stroke='#d5dade' d='M80 100.0h1080'/><text x='72.0' y='104.0' text-anchor='end' fill='#343a40'>0</text>
<path stroke='#d5dade' d='M80 162.8h1080'/><text x='72.0' y='166.8' text-anchor='end' fill='#343a40'>5</text>
<path stroke='#d5dade' d='M80 225.7h1080'/><text x='72.0' y='229.7' text-anchor='end' fill='#343a40'>10</text>
<path stroke='#d5dade' d='M80 288.5h1080'/><text x='72.0' y='292.5' text-anchor='end' fill='#343a40'>15</text>
<rect x="418.2" y="100.0" width="156.1" height="232.5"
  fill="#ffd43b" fill-opacity="0.35" stroke="#9c6500"><title>R1: 600 to 877, 18.5 deep</title></rect>
<rect x="1120.0" y="100.0" width="40.0" height="131.9"
  fill="#ffd43b" fill-opacity="0.35" stroke="#9c6500"><title>R2: 1845 to 65, 10.5 deep</title></rect>
<rect x="80.0" y="100.0" width="36.6" height="131.9"
  fill="#ffd43b" fill-opacity="0.35" stroke="#9c6500"><title>R2: 1845 to 65, 10.5 deep</title></rect>
<rect x="254.7" y="231.9" width="33.8" height="18.8"
  fill="#1c6fb8" fill-opacity="0.15" stroke="#1c6fb8"><title>G1: within the limits</title></rect>
<rect x="254.7" y="231.9" width="33.8" height="18.8"
  fill="#1c6fb8" fill-opacity="1" stroke="none"><title>C, in G1: within the limits</title></rect>
<rect x="745.1" y="131.4" width="27.1" height="25.1"
  fill="#1c6fb8" fill-opacity="0.15" stroke="#1c6fb8"><title>G4: within the limits</title></rect>
<rect x="745.1" y="131.4" width="12.4" height="18.8"
  fill="#1c6fb8" fill-opacity="1" stroke="none"><title>G, in G4: within the limits</title></rect>
<rect x="762.0" y="137.7" width="10.1" height="18.8"
  fill="#1c6fb8" fill-opacity="1" stroke="none"><title>H, in G4: within the limits</title></rect>
<rect x="753.6" y="263.4" width="22.5" height="25.1"
  fill="#1c6fb8" fill-opacity="0.15" stroke="#1c6fb8"><title>G5: within the limits</title></rect>
<rect x="753.6" y="263.4" width="22.5" height="25.1"
  fill="#1c6fb8" fill-opacity="1" stroke="none"><title>J, in G5: within the limits</title></rect>
<rect x="959.3" y="100.0" width="6.8" height="18.8"
  fill="#1c6fb8" fill-opacity="0.15" stroke="#1c6fb8"><title>G6: within the limits</title></rect>
<rect x="959.3" y="100.0" width="6.8" height="18.8"
  fill="#1c6fb8" fill-opacity="1" stroke="none"><title>K, in G6: within the limits</title></rect>
<rect x="440.8" y="297.3" width="11.3" height="35.2"
  fill="#c92a2a" fill-opacity="0.15" stroke="#c92a2a"><title>G2: 3.4 high to the surface, but no surface flaw may be over 3 high</title></rect>
<rect x="440.8" y="297.3" width="11.3" height="35.2"
  fill="#c92a2a" fill-opacity="1" stroke="none"><title>D, in G2: 3.4 high to the surface, but no surface flaw may be over 3 high</title></rect>
<rect x="525.3" y="137.7" width="34.9" height="81.7"
  fill="#c92a2a" fill-opacity="0.15" stroke="#c92a2a"><title>G3: 6.5 high, but no flaw may be over 6 high</title></rect>
<rect x="525.3" y="137.7" width="16.9" height="37.7"
  fill="#c92a2a" fill-opacity="1" stroke="none"><title>E, in G3: 6.5 high, but no flaw may be over 6 high</title></rect>
<rect x="546.7" y="188.0" width="13.5" height="31.4"
  fill="#c92a2a" fill-opacity="1" stroke="none"><title>F, in G3: 6.5 high, but no flaw may be over 6 high</title></rect>
<rect x="1134.1" y="188.0" width="25.9" height="44.0"
  fill="#c92a2a" fill-opacity="0.15" stroke="#c92a2a"><title>G7: 86 long, but a flaw 3.5 high may be at most 75 long</title></rect>
<rect x="80.0" y="188.0" width="22.5" height="44.0"
  fill="#c92a2a" fill-opacity="0.15" stroke="#c92a2a"><title>G7: 86 long, but a flaw 3.5 high may be at most 75 long</title></rect>
<rect x="83.4" y="206.8" width="19.2" height="25.1"
  fill="#c92a2a" fill-opacity="1" stroke="none"><title>B, in G7: 86 long, but a flaw 3.5 high may be at most 75 long</title></rect>
<rect x="1134.1" y="188.0" width="21.4" height="25.1"
  fill="#c92a2a" fill-opacity="1" stroke="none"><title>A, in G7: 86 long, but a flaw 3.5 high may be at most 75 long</title></rect>
<text x='496.3' y='116.0' text-anchor='middle' fill='#9c6500'>R1</text>
<text x='1140.0' y='116.0' text-anchor='middle' fill='#9c6500'>R2</text>
<text x='98.3' y='116.0' text-anchor='middle' fill='#9c6500'>R2</text>
<text x='440.8' y='347.5' text-anchor='start' fill='#c92a2a'>G2</text>
<text x='525.3' y='234.4' text-anchor='start' fill='#c92a2a'>G3</text>
<text x='1134.1' y='246.9' text-anchor='start' fill='#c92a2a'>G7</text>
<text x='254.7' y='265.8' text-anchor='start' fill='#1c6fb8'>G1</text>
<text x='745.1' y='171.5' text-anchor='start' fill='#1c6fb8'>G4</text>
<text x='753.6' y='303.5' text-anchor='start' fill='#1c6fb8'>G5</text>
<text x='959.3' y='133.8' text-anchor='start' fill='#1c6fb8'>G6</text>

<rect x="80.0" y="376.0" width="24.0" height="12.0"
  fill="#1c6fb8" fill-opacity="1" stroke="none"><title>Indication</title></rect>
<text x='112.0' y='387.0' text-anchor='start' fill='#343a40'>Indication</text>

<rect x="220.0" y="376.0" width="24.0" height="12.0"
  fill="#1c6fb8" fill-opacity="0.15" stroke="#1c6fb8"><title>Group within the limits</title></rect>
<text x='252.0' y='387.0' text-anchor='start' fill='#343a40'>Group within the limits</text>

<rect x="440.0" y="376.0" width="24.0" height="12.0"
  fill="#c92a2a" fill-opacity="0.15" stroke="#c92a2a"><title>Rejected group</title></rect>
<text x='472.0' y='387.0' text-anchor='start' fill='#343a40'>Rejected group</text>

<rect x="610.0" y="376.0" width="24.0" height="12.0"
  fill="#ffd43b" fill-opacity="0.35" stroke="#9c6500"><title>Stretch to repair</title></rect>
<text x='642.0' y='387.0' text-anchor='start' fill='#343a40'>Stretch to repair</text>

</svg>
