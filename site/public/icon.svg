<svg xmlns="http://www.w3.org/2000/svg" viewBox="0 0 16 16">
  <path fill="#1f7a55" d="M1 1h14v4H1zM1 6h8v4H1zM1 11h4v4H1z"/>
  <path fill="#d9400b" d="M10 6h4v4h-4zM6 11h3v4H6z"/>
</svg>
