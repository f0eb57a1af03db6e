/* The table would draw these as plain text. */
.row-link { color: var(--primary-text); text-decoration: underline }
