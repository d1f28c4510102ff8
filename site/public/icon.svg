<svg xmlns="http://www.w3.org/2000/svg" viewBox="0 0 64 64">
  <rect width="64" height="64" rx="14" fill="#232a68"/>
  <path d="M7 28q2 18 17 22v4h16v-4q15-4 17-22z" fill="#fffdf7"/>
  <ellipse cx="32" cy="28" rx="25" ry="10" fill="#e9b43c" stroke="#fffdf7" stroke-width="3"/>
  <circle cx="23" cy="27" r="3" fill="#3f7a2c"/>
  <circle cx="38" cy="29" r="4" fill="#c2410c"/>
</svg>
