<svg xmlns="http://www.w3.org/2000/svg" viewBox="0 0 32 20" fill="none" stroke="#ffc23c">
  <path d="M0 1.5h32M0 18.5h32" stroke-width="3"/>
  <path d="M0 18L16 2l16 16" stroke-width="1.6"/>
</svg>
