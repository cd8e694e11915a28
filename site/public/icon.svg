<svg xmlns="http://www.w3.org/2000/svg" viewBox="0 0 32 32">
  <rect width="32" height="32" rx="7" fill="#2b2620"/>
  <path d="M7 20a9 11 0 0 1 18 0" fill="none" stroke="#ffc94d" stroke-width="3"/>
  <g fill="#faf6ee"><circle cx="7" cy="23" r="3"/><circle cx="16" cy="23" r="1.5"/><circle cx="25" cy="23" r="3"/></g>
</svg>
