<svg xmlns="http://www.w3.org/2000/svg" viewBox="0 0 32 32">
  <rect width="32" height="32" rx="6" fill="#f4ecd9"/>
  <path d="M16 3Q17 20 30 27Q16 19 2 27Q15 20 16 3Z" fill="#23357a" stroke="#23357a" stroke-width="2" stroke-linejoin="round"/>
</svg>
