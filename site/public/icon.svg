<svg xmlns="http://www.w3.org/2000/svg" viewBox="0 0 32 32">
  <rect width="32" height="32" rx="7" fill="#123528"/>
  <path d="M5 15l5 4 4-2 4 8 4-15 5-4" fill="none" stroke="#f4ecd8" stroke-width="2.6" stroke-linecap="round" stroke-linejoin="round"/>
  <circle cx="22" cy="10" r="3.4" fill="#f6c453"/>
</svg>
