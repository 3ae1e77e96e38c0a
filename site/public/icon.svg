<svg xmlns="http://www.w3.org/2000/svg" viewBox="-3 -3 30 30">
  <rect x="-3" y="-3" width="30" height="30" rx="6" fill="#16566f"/>
  <path d="M17 5.5A8 8 0 1 0 17 18.5A7 7 0 1 1 17 5.5" fill="#eed69c" stroke="#eed69c" stroke-width="3.4" stroke-linejoin="round" stroke-linecap="round"/>
</svg>
