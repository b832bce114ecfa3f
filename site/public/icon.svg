<svg xmlns="http://www.w3.org/2000/svg" viewBox="0 0 32 32">
  <rect width="32" height="32" rx="7" fill="#8c2f4b"/>
  <path d="M7 23q6-2 10-9c-4 10-2 15 8 6M19.5 7h0" fill="none" stroke="#fffaf0" stroke-width="3" stroke-linecap="round" stroke-linejoin="round"/>
</svg>
