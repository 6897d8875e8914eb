<svg xmlns="http://www.w3.org/2000/svg" viewBox="-30 -30 60 60">
  <path d="M0-27C-13-27-21-8-21 5C-21 19-11 27 0 27z" fill="#ab3420"/>
  <path d="M0-27C13-27 21-8 21 5C21 19 11 27 0 27z" fill="#11686c"/>
</svg>
