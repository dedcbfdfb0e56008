<svg xmlns="http://www.w3.org/2000/svg" viewBox="0 0 48 48" fill="none" stroke="#6b3712" stroke-width="1.6">
  <rect width="48" height="48" rx="10" fill="#c98a47" stroke="none"/>
  <path d="M0 11c12 0 14-5 24-5s12 5 24 5M0 20c11 0 13-8 24-8s13 8 24 8M0 28c11 0 13 8 24 8s13-8 24-8M0 37c12 0 14 5 24 5s12-5 24-5"/>
  <ellipse cx="24" cy="24" rx="9.5" ry="7" fill="#4b250d" stroke="none"/>
  <ellipse cx="24" cy="24" rx="5" ry="3.4" stroke="#c98a47" stroke-width="1.2"/>
</svg>
