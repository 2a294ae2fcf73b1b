<svg xmlns="http://www.w3.org/2000/svg" viewBox="0 0 32 32">
  <rect width="32" height="32" rx="6" fill="#10243f"/>
  <g fill="none" stroke="#fff" stroke-width="2"><circle cx="16" cy="16" r="7"/><path d="M16 4v24M4 16h24"/></g>
</svg>
