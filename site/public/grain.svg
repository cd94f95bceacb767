<svg xmlns="http://www.w3.org/2000/svg" width="300" height="300">
  <filter id="grain" x="0" y="0" width="1" height="1">
    <feTurbulence type="fractalNoise" baseFrequency="0.7" numOctaves="3" stitchTiles="stitch"/>
    <feColorMatrix values="0 0 0 0 0.42  0 0 0 0 0.33  0 0 0 0 0.2  0.42 0 0 0 -0.13"/>
  </filter>
  <rect width="300" height="300" filter="url(#grain)"/>
</svg>
