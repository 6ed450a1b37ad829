<svg xmlns="http://www.w3.org/2000/svg" viewBox="0 0 32 32">
  <rect width="32" height="32" rx="7" fill="#34508c"/>
  <circle cx="16" cy="17" r="9" fill="#ffc39c"/>
  <path d="M3 12q8-5 13 6q5-11 13-6" fill="none" stroke="#fff" stroke-width="3" stroke-linecap="round" stroke-linejoin="round"/>
</svg>
