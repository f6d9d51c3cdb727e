<svg xmlns="http://www.w3.org/2000/svg" viewBox="0 0 32 32">
  <rect width="32" height="32" rx="7" fill="#c8402f"/>
  <g fill="#fffaf0">
    <ellipse cx="12" cy="11" rx="3" ry="8"/>
    <ellipse cx="20" cy="11" rx="3" ry="8"/>
    <ellipse cx="16" cy="22" rx="9" ry="7.5"/>
  </g>
  <circle cx="12.5" cy="21" r="1.3" fill="#3d2b22"/>
  <circle cx="19.5" cy="21" r="1.3" fill="#3d2b22"/>
  <circle cx="16" cy="24" r="1.3" fill="#f59aa5"/>
</svg>
