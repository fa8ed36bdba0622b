<svg xmlns="http://www.w3.org/2000/svg" viewBox="0 0 32 32">
  <rect x="1" y="3" width="30" height="26" rx="2" fill="#fffaf0"/>
  <rect x="3" y="5" width="26" height="22" fill="#27302c"/>
  <path id="sitter" d="M5 27q0-8 6-8a4 4 0 1 1 .1 0q6 0 6 8z" fill="#e6c37a"/>
  <use href="#sitter" x="10" opacity=".4"/>
</svg>
