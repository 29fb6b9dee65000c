<svg xmlns="http://www.w3.org/2000/svg" viewBox="0 0 32 32">
  <rect x="3" width="26" height="32" rx="4" fill="#26292e"/>
  <path d="M11 27V7h6a4.5 5.5 0 0 1 0 11h-6m5 0 5.5 9" fill="none" stroke="#f7c04a" stroke-width="3.5"/>
  <path d="M3 15.5h26" stroke="#050607" stroke-width="1.5"/>
</svg>
