<svg xmlns="http://www.w3.org/2000/svg" viewBox="0 0 64 64">
  <rect width="64" height="64" rx="12" fill="#2f2a5c"/>
  <circle cx="32" cy="43" r="17" fill="#f2d2a9"/>
  <path d="M15 37Q23 15 38 7q1 16 11 30-17-8-34 0Z" fill="#c2404d"/>
  <circle cx="38" cy="8" r="5" fill="#f0bd55"/>
  <path d="M26 42v3m12-3v3m-10 7q4 3 8 0" fill="none" stroke="#35222a" stroke-width="3" stroke-linecap="round"/>
</svg>
