<svg xmlns="http://www.w3.org/2000/svg" viewBox="0 0 32 32">
  <rect width="32" height="32" rx="8" fill="#ffd35c"/>
  <path d="M16 8C8 2 4 11 8 17c1 13 6 11 8 2c2 9 7 11 8-2c4-6 0-15-8-9z" fill="#fff" stroke="#35183a" stroke-width="2" stroke-linejoin="round"/>
</svg>
