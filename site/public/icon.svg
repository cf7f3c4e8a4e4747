<svg xmlns="http://www.w3.org/2000/svg" viewBox="0 0 32 32">
  <rect width="32" height="32" rx="6" fill="#141b22"/>
  <path d="M6 20v-5a10 10 0 0 1 20 0v3M10 26q1-3 1-7v-4a5 5 0 0 1 10 0v4q0 4-1 8M16 15v4q0 5-1 9M26 22l-1 3" fill="none" stroke="#f2b544" stroke-width="2.2" stroke-linecap="round"/>
</svg>
