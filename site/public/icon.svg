<svg xmlns="http://www.w3.org/2000/svg" viewBox="0 0 32 32">
  <rect width="32" height="32" rx="7" fill="#7fb055"/>
  <rect x="4" y="19" width="9" height="9" rx="2" fill="#2274d0"/>
  <rect x="15" y="8" width="9" height="9" rx="2" fill="#e8641b"/>
  <path d="M2 27 L9 19 L30 2 L13 23 L5 30 Z" fill="#fff"/>
</svg>
