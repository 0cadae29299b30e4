<svg xmlns="http://www.w3.org/2000/svg" viewBox="0 0 32 32">
  <rect width="32" height="32" rx="7" fill="#150f26"/>
  <path d="M7 22C14 18 21 11 20 6S12 6 12 20c0 9 8 8 12 2" fill="none" stroke="#ff4f9e" stroke-width="3" stroke-linecap="round"/>
  <circle cx="24" cy="22" r="3.5" fill="#ffc94d"/>
</svg>
