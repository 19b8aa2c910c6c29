<svg xmlns="http://www.w3.org/2000/svg" viewBox="0 0 32 32" fill="none" stroke-width="3.5" stroke-linecap="round">
  <rect width="32" height="32" rx="7" fill="#080c16"/>
  <circle cx="8" cy="24" r="4.5" fill="#42cffa"/>
  <path d="M8 24l5-5" stroke="#42cffa"/>
  <path d="M18 14l3-3V5m0 6h6" stroke="#ffb13d"/>
</svg>
