<svg xmlns="http://www.w3.org/2000/svg" viewBox="0 0 32 32" stroke="#54341f" stroke-width="1.2" stroke-linejoin="round">
  <rect x="16" y="19" width="15" height="4" rx="2" fill="#efc184"/>
  <circle cx="11" cy="21" r="9" fill="#efc184"/>
  <circle cx="15" cy="18.5" r="1" fill="#54341f"/>
  <path d="M2 17 1 2l16 10z" fill="#f6c445"/>
</svg>
