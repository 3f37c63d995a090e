<svg xmlns="http://www.w3.org/2000/svg" viewBox="0 0 32 32">
  <rect width="32" height="32" rx="6" fill="#4d3525"/>
  <g fill="none" stroke-width="3.5" stroke-linecap="round">
    <path d="M6 7a21 21 0 0 1 17 20" stroke="#ffc94d"/>
    <path d="M26 7a21 21 0 0 0-17 20" stroke="#5fe0d0"/>
  </g>
</svg>
