<svg xmlns="http://www.w3.org/2000/svg" viewBox="-650 0 1300 540">
  <linearGradient id="beam" x2="0" y2="1">
    <stop stop-color="#ffe9a8" stop-opacity="0.2"/>
    <stop offset="1" stop-color="#ffe9a8" stop-opacity="0"/>
  </linearGradient>
  <path d="M-58 86H58L650 540H-650z" fill="url(#beam)"/>
  <g stroke="#1b1720" stroke-width="3" stroke-linejoin="round">
    <path d="M0 0v36" stroke-width="4"/>
    <circle cy="84" r="15" fill="#fff3c4"/>
    <rect x="-10" y="30" width="20" height="18" rx="4" fill="#dba23c"/>
    <path d="M-60 86c4-26 30-42 60-42s56 16 60 42z" fill="#c8513c"/>
  </g>
</svg>
