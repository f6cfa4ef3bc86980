@import "stet/look";

@palette { color: #d92f5a; gray: warm }

:root {
  --ink: #3b2a45;
  --paper: #fff7e8;
  --sunshine: #ffd23f;
  --radius: 14px;
  --font-sans: ui-rounded, "SF Pro Rounded", "Nunito", "Trebuchet MS", system-ui, sans-serif;
  --font-heading: var(--font-sans);
}

body { background: var(--paper); color: var(--ink) }

main {
  display: grid;
  grid-template-columns: minmax(0, 1fr) 21.5rem;
  gap: 0.9rem 1.4rem;
  max-width: 96rem;
  margin: auto;
  padding: 1rem 1.4rem;
}

main > header { grid-column: 1 / -1 }
h1 { font-size: 1.8rem; font-weight: 800 }

.stage { position: relative; height: max(30rem, 100dvh - 6rem) }
#stage { display: block; width: 100%; height: 100%; border-radius: 24px; background: #bfe6fa }
