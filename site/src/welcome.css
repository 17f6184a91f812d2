.welcome { display: grid; align-items: center; gap: 2rem 4rem; margin-top: clamp(1.5rem, 6vw, 4rem) }

@media (min-width: 56rem) {
  .welcome { grid-template-columns: minmax(0, 1fr) 24rem }
}
