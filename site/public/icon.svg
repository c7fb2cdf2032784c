<svg xmlns="http://www.w3.org/2000/svg" viewBox="0 0 32 32">
  <rect width="32" height="32" rx="7" fill="#1b1e4d"/>
  <path d="M14.5 14h3l1 14h-5z" fill="#dcc7a2"/>
  <path d="M3 15Q16 -1 29 15z" fill="#ffd479"/>
</svg>
