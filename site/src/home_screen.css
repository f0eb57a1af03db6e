.how { display: grid; gap: .4rem; margin: 0; padding-inline-start: 1.4rem; font-size: 1.05rem }
.how li { margin: 0 }
.how li::marker { color: var(--primary-text); font-weight: 700 }
