<svg xmlns="http://www.w3.org/2000/svg" viewBox="0 0 32 32" stroke="#1b1720" stroke-width="2" stroke-linecap="round">
  <path d="M21 13 17 5" stroke="#c9d1d6" stroke-width="3"/>
  <circle cx="17" cy="5" r="3.5" fill="#f0503c" stroke-width="1.5"/>
  <rect x="2" y="13" width="28" height="17" rx="4" fill="#f4b73f"/>
  <path d="M11 19v2m10-2v2m-8 4h6"/>
</svg>
