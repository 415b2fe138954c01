<svg xmlns="http://www.w3.org/2000/svg" viewBox="0 0 32 32" fill="none" stroke-width="2.5">
  <rect width="32" height="32" rx="7" fill="#fbf6ea"/>
  <circle cx="11.5" cy="16" r="9" stroke="#1f5fa8"/>
  <circle cx="20.5" cy="16" r="9" stroke="#c0341d"/>
</svg>
