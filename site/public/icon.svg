<svg xmlns="http://www.w3.org/2000/svg" viewBox="-16 -16 32 32">
  <g transform="rotate(-45)">
    <rect x="-17" y="-5" width="10" height="10" rx="3" fill="#f29fa6"/>
    <path d="M-11-5H8V5h-19z" fill="#d8382e"/>
    <path d="M8-5L20 0 8 5z" fill="#f0cf98"/>
    <path d="M15-2l5 2-5 2z" fill="#2d2b30"/>
  </g>
</svg>
