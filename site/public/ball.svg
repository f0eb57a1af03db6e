<svg xmlns="http://www.w3.org/2000/svg" viewBox="0 0 24 24" fill="#f07c1d" stroke="#3a1705" stroke-width="1.2">
  <circle cx="12" cy="12" r="11"/>
  <path fill="none" d="M12 1v22M1 12h22M4.4 4.1c4.2 4.4 4.2 11.4 0 15.8M19.6 4.1c-4.2 4.4-4.2 11.4 0 15.8"/>
</svg>
