<svg xmlns="http://www.w3.org/2000/svg" viewBox="0 0 32 32">
  <rect x="1" y="5" width="30" height="23" rx="5" fill="#3f8f5f"/>
  <rect x="1" y="4" width="30" height="19" rx="5" fill="#ffd54a"/>
  <circle cx="12" cy="13" r="2.5" fill="#33272a"/>
  <circle cx="22" cy="13" r="2.5" fill="#33272a"/>
</svg>
