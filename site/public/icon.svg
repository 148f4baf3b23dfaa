<svg xmlns="http://www.w3.org/2000/svg" viewBox="0 0 32 32">
  <rect y="4" width="32" height="24" rx="6" fill="#6b2a1e"/>
  <rect x="2.5" y="8" width="27" height="16" rx="8" fill="#c3e04b"/>
  <circle cx="16" cy="16" r="5" fill="#fff"/>
  <path d="M9.5 8v16M22.5 8v16" stroke="#2b2118" stroke-width="1.5"/>
</svg>
