<svg xmlns="http://www.w3.org/2000/svg" viewBox="0 0 32 32" fill="none" stroke-width="3" stroke-linecap="round" stroke-linejoin="round">
  <rect width="32" height="32" rx="7" fill="#16396a"/>
  <path d="M8 15 21 8l4 16" stroke="#e9f1fc"/>
  <path d="m12 24-4-9" stroke="#f2b544"/>
  <circle cx="21" cy="8" r="3.5" fill="#ff8a70"/>
</svg>
