<svg xmlns="http://www.w3.org/2000/svg" viewBox="-20 -20 40 40">
  <circle r="20" fill="#14202e"/>
  <circle cy="-8.7" r="7.3" fill="#f2c230"/>
  <circle cx="-7.5" cy="4.3" r="7.3" fill="#3d8ff0"/>
  <circle cx="7.5" cy="4.3" r="7.3" fill="#e5484d"/>
  <g fill="#14202e">
    <circle cy="-8.7" r="3.4"/>
    <circle cx="-7.5" cy="4.3" r="3.4"/>
    <circle cx="7.5" cy="4.3" r="3.4"/>
  </g>
</svg>
