<svg xmlns="http://www.w3.org/2000/svg" viewBox="0 0 36 36">
  <circle cx="18" cy="18" r="18" fill="#15803d"/>
  <g transform="rotate(10 18 18)">
    <path d="M11 8h16v14H11z" fill="#ffd43b"/>
    <path d="M11 8h8v14h8v-7H11z" fill="#f0435c"/>
    <path d="M11 8v22" stroke="#fff" stroke-width="2.5" stroke-linecap="round"/>
  </g>
</svg>
