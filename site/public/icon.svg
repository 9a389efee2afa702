<svg xmlns="http://www.w3.org/2000/svg" viewBox="0 0 32 32">
  <path d="M4 8c6 0 6 15 12 15s6-15 12-15z" fill="#2f7fc1"/>
  <path d="M4 4v25M28 4v25" stroke="#8a6a45" stroke-width="3" stroke-linecap="round"/>
</svg>
