<svg xmlns="http://www.w3.org/2000/svg" viewBox="0 0 32 32">
  <rect width="32" height="32" rx="7" fill="#131a42"/>
  <path d="M14 28Q5 22 5 10M11 25V17M7 19l2-7M18 28q9-6 9-18M21 25V17M25 19l-2-7" fill="none" stroke="#eee2c8" stroke-width="2.2" stroke-linecap="round"/>
  <path d="M16 3q0 6 5 6-5 0-5 6 0-6-5-6 5 0 5-6" fill="#f3c877"/>
</svg>
