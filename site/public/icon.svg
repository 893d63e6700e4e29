<svg xmlns="http://www.w3.org/2000/svg" viewBox="0 0 32 32">
  <path d="M14 8l2-7 4 1-2 6z" fill="#5c7a35"/>
  <ellipse cx="16" cy="18" rx="15" ry="12.5" fill="#e8700f"/>
  <path d="M7 17l3.5-6 3.5 6zM18 17l3.5-6 3.5 6zM7 20q9 3 18 0-9 12-18 0z" fill="#fff0a0"/>
</svg>
