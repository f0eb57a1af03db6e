ul { display: grid; margin-inline: 0; padding: 0; list-style: none }
li { display: grid; margin: 0 }
.team-cards { grid-template-columns: repeat(auto-fill, minmax(min(15rem, 44%), 1fr)); gap: 1rem }
.team-card { display: grid; align-content: start; gap: .2rem; padding: .75rem; color: inherit; text-decoration: none; overflow-wrap: anywhere }
.team-card h2, .team-card p { margin: 0 }
.team-card:hover { border-color: var(--primary) }
.team-card .court { --jersey-size: 10rem; margin-bottom: .6rem; padding: .75rem }
.taken { font: 700 1.1rem var(--font-jersey) }
.locker-room { --jersey-size: 10rem; grid-template-columns: repeat(auto-fill, minmax(min(10rem, 30%), 1fr)); gap: 1.75rem .5rem; padding-block: .5rem 1rem }
.locker-room li { align-content: start; justify-items: center; gap: .35rem; text-align: center; overflow-wrap: anywhere }
.held :global(.jersey) { opacity: .4 }
