<svg xmlns="http://www.w3.org/2000/svg" viewBox="0 0 32 32">
  <rect width="32" height="32" rx="7" fill="#070a18"/>
  <path d="M 7 12 C 3 27 29 27 25 12" fill="none" stroke="#7fdcf7" stroke-width="2" stroke-dasharray="0 4" stroke-linecap="round"/>
  <g fill="#f6ecff"><circle cx="7" cy="12" r="3"/><circle cx="16" cy="12" r="4"/><circle cx="25" cy="12" r="3"/></g>
</svg>
