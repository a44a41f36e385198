<svg xmlns="http://www.w3.org/2000/svg" viewBox="-28 -30 56 56" stroke="#4a2518" stroke-width="3" stroke-linecap="round" stroke-linejoin="round">
  <path fill="#f7a34f" d="M-20 -4l-1 -21l14 10h14l14 -10l-1 21C30 28 -30 28 -20 -4z"/>
  <path fill="none" d="M-14 2q4 5 9 0M5 2q5 5 9 0"/>
</svg>
