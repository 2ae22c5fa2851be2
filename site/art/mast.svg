<svg xmlns="http://www.w3.org/2000/svg" viewBox="0 0 24 40" fill="none" stroke="#ffc23c">
  <path d="M1.5 0v40M22.5 0v40" stroke-width="3"/>
  <path d="M2 0l20 20L2 40M2 20h20M2 0h20M2 40h20" stroke-width="1.6"/>
</svg>
