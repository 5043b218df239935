<svg xmlns="http://www.w3.org/2000/svg" viewBox="0 0 32 32" fill="none" stroke-width="3" stroke-linecap="round">
  <rect width="32" height="32" rx="7" fill="#7a4020"/>
  <path d="M8 6 24 16M24 6 8 16" stroke="#ffd92e"/>
  <path d="M8 16 24 26M24 16 8 26" stroke="#6fe3f0"/>
</svg>
