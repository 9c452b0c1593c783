main {
  display: grid;
  grid-template: "header stage" auto "panel stage" minmax(0, 1fr) / min(22.5rem, 44vw) minmax(0, 1fr);
  height: 100dvh;
  background: var(--paper);
  color: var(--ink);
}

header {
  grid-area: header;
  display: flex;
  align-items: center;
  padding: 0.7rem 0.6rem 0.7rem 1.1rem;
  background: #2f4f38;
  color: var(--paper);
}

h1 { margin: 0 auto 0 0; font-size: 1.55rem; }

header button { color: inherit; }
header button:hover { background: #ffffff22; }
header button:focus-visible { outline-color: var(--paper); }

.stage { grid-area: stage; position: relative; }

.panel {
  grid-area: panel;
  display: flex;
  flex-direction: column;
  gap: 0.8rem;
  padding: 0.9rem 1.1rem;
  overflow-y: auto;
}

.heading { display: flex; align-items: center; justify-content: space-between; gap: 0.5rem; }
hgroup { display: block; }
h2 { margin: 0; font: 700 1.35rem/1.25 var(--font-heading); }

hgroup p {
  margin: 0;
  color: #a4482a;
  font-size: 0.7rem;
  font-weight: 700;
  letter-spacing: 0.08em;
  text-transform: uppercase;
}

hgroup .guest { font-size: 0.8rem; letter-spacing: 0; text-transform: none; }

.story { margin: 0; color: var(--faded-ink); font-size: 0.925rem; }

/* On an upright screen the mountain goes on top, and stays in sight while the list scrolls. */
@media (orientation: portrait) {
  main { display: block; height: auto; min-height: 100dvh; }
  header { padding-block: 0.3rem; }
  h1 { font-size: 1.3rem; }
  .stage { position: sticky; top: 0; z-index: 1; }
}
