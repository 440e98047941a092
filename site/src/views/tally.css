.tally {
  height: 2rem;
  margin: 0;
  color: var(--quiet);
  font-size: 1rem;
  line-height: 2rem;
  text-align: center;
  white-space: nowrap;
}

.vanished { color: #ff8fb8 }
.lost { color: #ffc08a }
strong { color: white }

@media (width < 44rem) {
  .tally { height: 1.4rem; font-size: 0.8rem; line-height: 1.1rem }
}
