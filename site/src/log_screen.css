q { display: block; color: var(--faded-ink); font: italic 0.9rem / 1.2 var(--font-serif); overflow-wrap: anywhere }
.toward { display: block; color: var(--faded-ink); font-size: 0.8125rem }
.counts { display: inline-flex; flex-wrap: wrap; align-items: center; gap: 0.25rem 0.75rem }
.no-longer-counts { color: var(--spot) }
.no-longer-counts :is(time, .by) { display: block; min-width: 8.5rem; overflow-wrap: anywhere; color: var(--faded-ink); font-size: 0.8125rem }
.crossed-out { color: var(--faded-ink); text-decoration: line-through }

.thumbnail { width: 8rem; margin-block: 0.15rem; --bar-height: 0.5rem }
.crossed-out .thumbnail { --ink: var(--faded-ink) }
