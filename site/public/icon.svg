<svg xmlns="http://www.w3.org/2000/svg" viewBox="0 0 32 32" stroke="#17151a" stroke-width="1.6" stroke-linejoin="round">
  <path d="M4 31V13a12 12 0 0 1 24 0v18z" fill="#fbcf3b"/>
  <path d="M16 17 4 13v9zm0 0 12-4v9z" fill="#2453c9"/>
  <path d="M16 17 9 31h14z" fill="#1c9658"/>
  <path d="M16 17 11 2.1a12 12 0 0 1 10 0z" fill="#f59a1b"/>
  <circle cx="16" cy="17" r="5" fill="#d21f35"/>
</svg>
