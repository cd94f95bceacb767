@import "stet/look";

@palette { color: #d9583a; gray: cool }

:root {
  --desk: #161b29;
  --paper: #f1e7d0;
  --ink: #2f4aa0;
  --font-heading: "Iowan Old Style", "Palatino Linotype", Palatino, Georgia, "Liberation Serif", serif;
}

body {
  min-height: 100dvh;
  background: radial-gradient(circle at 35% 30%, #232b40, var(--desk) 70%) var(--desk);
}

main {
  display: grid;
  justify-content: center;
  gap: 1rem 2.5rem;
  padding: 1.25rem;
  background: none;
  grid-template-columns: min(100dvh - 2.5rem, 60vw) 25rem;
}

.desk { grid-area: 1 / 1 / span 6 }
