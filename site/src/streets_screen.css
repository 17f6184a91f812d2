.row-link { font: 700 1.1rem var(--font-serif) }
.thumbnail { display: flex; gap: 1px; width: clamp(11rem, 28vw, 22rem); --bar-height: 0.75rem }
