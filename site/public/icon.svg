<svg xmlns="http://www.w3.org/2000/svg" viewBox="0 0 32 32">
  <rect width="32" height="32" rx="7" fill="#241f33"/>
  <circle cx="16" cy="11" r="5" fill="#5fe3a1"/>
  <circle cx="8.5" cy="21" r="5" fill="#c9b6ff"/>
  <circle cx="23.5" cy="21" r="5" fill="#c9b6ff"/>
</svg>
