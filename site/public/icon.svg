<svg xmlns="http://www.w3.org/2000/svg" viewBox="0 0 32 32">
  <path d="M20 7c9-2 11 8 4 12" fill="none" stroke="#ad522b" stroke-width="3"/>
  <path d="M7 2h15c-4 7 4 9 4 17 0 6-4 9-6 11H9c-2-2-6-5-6-11C3 11 11 9 7 2z" fill="#d2743f"/>
  <path d="M6.5 17h16c.5 5-2 8-4 10h-8c-2-2-4.5-5-4-10z" fill="#1c86a8"/>
  <ellipse cx="14" cy="23.5" rx="4.5" ry="3" fill="#d6d0c4"/>
</svg>
