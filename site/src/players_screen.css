.who { display: grid }
.who a { color: inherit; font-weight: 600; text-decoration: none }
.who a:hover { text-decoration: underline }
