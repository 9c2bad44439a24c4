<svg xmlns="http://www.w3.org/2000/svg" viewBox="0 0 32 32">
  <rect width="32" height="32" rx="7" fill="#35b0b8"/>
  <path d="M21 11l9 3l-9 3z" fill="#f2762e"/>
  <path d="M5 32V14a9 9 0 0 1 18 0v18z" fill="#1d2b3a"/>
  <path d="M11 32q0-13 12-13v13z" fill="#fdfbf4"/>
  <circle cx="17" cy="12" r="2" fill="#fdfbf4"/>
</svg>
