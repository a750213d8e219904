<svg xmlns="http://www.w3.org/2000/svg" viewBox="0 0 32 32">
  <circle cx="16" cy="16" r="16" fill="#ffdfae"/>
  <path d="M0 17c4 0 5-9 13-9 4 0 7 3 6 7-2-3-6-2-6 2 0 5 9 6 17.5 5.8A16 16 0 0 1 0 17" fill="#127fc6"/>
</svg>
