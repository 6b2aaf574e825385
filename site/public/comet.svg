<svg xmlns="http://www.w3.org/2000/svg" viewBox="0 0 32 32">
  <linearGradient id="tail" x1="0" y1="1" x2="1" y2="0">
    <stop offset="0" stop-color="#f5b461"/>
    <stop offset="0.9" stop-color="#5fd6c3" stop-opacity="0"/>
  </linearGradient>
  <path d="M4 21 22 0l-4 9L32 0l-8 14 8-4-21 18z" fill="url(#tail)"/>
  <circle cx="7.5" cy="24.5" r="5" fill="#ffe7bd"/>
</svg>
