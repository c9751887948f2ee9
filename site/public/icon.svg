<svg xmlns="http://www.w3.org/2000/svg" viewBox="0 0 32 32">
  <rect width="32" height="32" rx="7" fill="#171b3c"/>
  <circle cx="16" cy="16" r="7" fill="#f6bd2b"/>
  <circle cx="16" cy="16" r="11" fill="none" stroke="#ff9d8a" stroke-width="1.5" stroke-dasharray="3 2.75"/>
</svg>
