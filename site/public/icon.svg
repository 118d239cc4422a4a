<svg xmlns="http://www.w3.org/2000/svg" viewBox="0 0 32 32">
  <rect width="32" height="32" rx="7" fill="#0d3440"/>
  <path d="M6 8v17M6 21h20v4M15 13h7a4 4 0 0 1 4 4v4" fill="none" stroke="#7fe0d2" stroke-width="2.5" stroke-linecap="round"/>
  <circle cx="11.5" cy="16" r="2.5" fill="#7fe0d2"/>
</svg>
