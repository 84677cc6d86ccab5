<svg xmlns="http://www.w3.org/2000/svg" viewBox="-36 -62 68 60" stroke="#35231f" stroke-width="2.5" stroke-linejoin="round">
  <path fill="#d8402f" d="M-22-46c-4-8 3-10 5-6c0-8 8-7 7-1c5-5 9 1 3 7zM-22-35c-5 7 2 10 4 3z"/>
  <path fill="#ffc93c" d="M-23-43l-10 4l10 4z"/>
  <path fill="#fffdf6" d="M-24-40c0-12 18-12 19 0c1 7 12 8 18 1c3-5 7-10 11-7c2 2 0 5-1 6c7-1 7 6 1 8c1 14-9 22-22 22c-14 0-23-8-22-22c-3-2-4-5-4-8z"/>
  <circle cx="-16" cy="-41" r="1"/>
</svg>
