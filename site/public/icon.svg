<svg xmlns="http://www.w3.org/2000/svg" viewBox="-22 -22 44 44">
  <rect x="-17" y="-17" width="34" height="34" rx="6" transform="rotate(45)" fill="#dcc9a3"/>
  <circle cy="-11" r="6" fill="#dc5a4c"/>
  <circle cx="-11" r="6" fill="#35602c"/>
  <circle cy="11" r="6" fill="#2b4088"/>
  <circle cx="11" r="6" fill="#603377"/>
</svg>
