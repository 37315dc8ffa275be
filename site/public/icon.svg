<svg xmlns="http://www.w3.org/2000/svg" viewBox="0 0 32 32">
  <circle cx="16" cy="16" r="15" fill="#1fb5c6"/>
  <g fill="#0b0c1c">
    <circle cx="12" cy="9" r="2.2"/>
    <circle cx="19" cy="9" r="2.2"/>
    <circle cx="15.5" cy="17" r="2.7"/>
  </g>
</svg>
