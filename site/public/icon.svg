<svg xmlns="http://www.w3.org/2000/svg" viewBox="0 0 32 32">
  <rect width="32" height="32" rx="7" fill="#261858"/>
  <path d="M15 5q1.5 10.5 11 12q-9.5 1.5-11 11q-1.5-9.5-11-11q9.5-1.5 11-12z" fill="#ffc83d"/>
  <circle cx="25" cy="7" r="2.5" fill="#ff6fae"/>
</svg>
