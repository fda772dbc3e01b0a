<svg xmlns="http://www.w3.org/2000/svg" viewBox="0 0 32 32">
  <rect width="32" height="32" rx="7" fill="#1d1a33"/>
  <g stroke="#1d1a33">
    <ellipse cx="13" cy="9" rx="9" ry="4.5" transform="rotate(40 13 9)" fill="#ffd35e"/>
    <ellipse cx="19" cy="16" rx="9" ry="4.5" transform="rotate(-40 19 16)" fill="#7fd0ff"/>
    <ellipse cx="13" cy="23" rx="9" ry="4.5" transform="rotate(40 13 23)" fill="#ff8fb8"/>
  </g>
</svg>
