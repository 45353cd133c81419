<svg xmlns="http://www.w3.org/2000/svg" viewBox="0 0 32 32">
  <rect width="32" height="32" rx="6" fill="#1b2038"/>
  <path d="M6 6h9v9H6z" fill="#f0907f"/>
  <path d="M17 6h9v9h-9z" fill="#0b0e1d"/>
  <path d="M6 17h9v9H6z" fill="#cdaa45"/>
  <path d="M17 17h9v9h-9z" fill="#42bfe0"/>
</svg>
