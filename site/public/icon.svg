<svg xmlns="http://www.w3.org/2000/svg" viewBox="0 0 32 32">
  <rect width="32" height="32" rx="7" fill="#143d2f"/>
  <path d="M5 8h8v8h7v8h7" fill="none" stroke="#ff8497" stroke-width="4" stroke-linecap="round" stroke-linejoin="round"/>
</svg>
