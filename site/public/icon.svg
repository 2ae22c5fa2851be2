<svg xmlns="http://www.w3.org/2000/svg" viewBox="0 0 32 32">
  <rect width="32" height="32" rx="7" fill="#171433"/>
  <path d="M23 28V4L5 10h23M14 10v12" fill="none" stroke="#ffc23c" stroke-width="2.5" stroke-linejoin="round"/>
  <ellipse cx="11" cy="22.5" rx="4.2" ry="3.2" fill="#ffc23c"/>
</svg>
