<svg xmlns="http://www.w3.org/2000/svg" viewBox="0 0 32 32">
  <rect width="32" height="32" rx="8" fill="#1c4f4a"/>
  <path d="M27 24H13a8 8 0 1 1 8-8 5 5 0 0 1-10 0 2.5 2.5 0 0 1 5 0" fill="none" stroke="#e6bd7c" stroke-width="2.2" stroke-linecap="round"/>
</svg>
