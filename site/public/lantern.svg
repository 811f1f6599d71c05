<svg xmlns="http://www.w3.org/2000/svg" viewBox="0 0 32 32">
  <rect width="32" height="32" rx="7" fill="#14122b"/>
  <path d="M0 4q16 8 32 0M16 8v5" fill="none" stroke="#ff8a5b" stroke-width="3"/>
  <circle cx="16" cy="20" r="8" fill="#ffd66b"/>
</svg>
