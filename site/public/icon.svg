<svg xmlns="http://www.w3.org/2000/svg" viewBox="0 0 32 32">
  <path d="M 9 20 h 14 v 12 h -14 z" fill="#a8402c"/>
  <path d="M 2 9 L 30 20 M 2 20 L 30 8" stroke="#6f5030" stroke-width="4" stroke-linecap="round"/>
  <ellipse cx="16" cy="14" rx="9" ry="7" fill="#6b9238"/>
</svg>
