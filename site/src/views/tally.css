.tally { height: 2rem; margin: 0; color: var(--quiet); font-size: 1rem; line-height: 2rem; text-align: center; white-space: nowrap }
.vanished { color: #ff8fb8 }
.lost { color: #ffc08a }
strong { color: white }
