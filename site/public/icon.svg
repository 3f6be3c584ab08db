<svg xmlns="http://www.w3.org/2000/svg" viewBox="0 0 32 32">
  <rect width="32" height="32" rx="6" fill="#a8321f"/>
  <path d="M6 10l5 13 5-10 5 10 5-13" fill="none" stroke="#fffaeb" stroke-width="3" stroke-linecap="round" stroke-linejoin="round"/>
</svg>
