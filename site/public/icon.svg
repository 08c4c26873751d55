<svg xmlns="http://www.w3.org/2000/svg" viewBox="0 0 32 32">
  <rect width="32" height="32" rx="7" fill="#9c3d5c"/>
  <path d="M8 18a8 8 0 0 1 16 0z" fill="#ffd98a"/>
  <path d="M6 22h11M14 26h12" stroke="#fff" stroke-width="2.5" stroke-linecap="round"/>
</svg>
