<svg xmlns="http://www.w3.org/2000/svg" viewBox="-40 -44 84 84">
  <path fill="#ffd84a" d="M-35-11Q-24-2-12-4L14-6C36-2 34 28 8 28H-8C-30 28-39 8-35-11Z"/>
  <ellipse cx="30" cy="-14" rx="10" ry="4.6" fill="#ff8a3c"/>
  <circle cx="11" cy="-17" r="16" fill="#ffd84a"/>
  <circle cx="17" cy="-21" r="2.9" fill="#2a1c12"/>
  <path fill="#f0ae25" d="M-23 5Q-10 7-1 4C11 4 10 20-4 20Q-19 20-23 5Z"/>
</svg>
