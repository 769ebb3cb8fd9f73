<svg xmlns="http://www.w3.org/2000/svg" viewBox="0 0 32 32" stroke-width="5" stroke-linecap="round">
  <rect width="32" height="32" rx="7" fill="#2b1b3d"/>
  <path d="M8 8 24 24" stroke="#4199f0"/>
  <path d="M24 8 8 24" stroke="#ff8438"/>
  <circle cx="16" cy="16" r="3.5" fill="#fff"/>
</svg>
