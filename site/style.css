@import "stet/look";
@import "./layout.css";

@palette { color: #d9583a; gray: cool }

:root {
  --desk: #161b29;
  --raised: #232a3e;
  --line: #363f58;
  --quiet: #a7b0c6;
  --paper: #f1e7d0;
  --ink: #2f4aa0;
  --wet-ink: #7d9bf5;
  --red: #ff9478;
  --brass: #e8bb57;
  --font-heading: "Iowan Old Style", "Palatino Linotype", Palatino, Georgia, "Liberation Serif", serif;
}

body {
  background: radial-gradient(circle at 35% 30%, #232b40, var(--desk) 70%) var(--desk);
}

main { background: none }
main > header { display: grid; grid-template-columns: 1fr auto auto; gap: 0 0.3rem; align-items: center }
main > header h1 { margin: 0; font-size: var(--title-size); line-height: 1.1; color: var(--paper) }
main > header p { grid-column: 1 / -1; margin: 0.3rem 0 0; font-size: var(--tagline-size); color: var(--quiet) }

button:not(.primary, .plain, [role="tab"]) { background: var(--raised); box-shadow: inset 0 0 0 1px var(--line) }
button:not(.primary, .plain, [role="tab"], :disabled):hover { background: var(--line) }

.desk [role="tabpanel"] { position: relative; container-type: inline-size; margin-block: 0; padding: 0 }
.toolbar { display: flex; flex-wrap: wrap; gap: 0.3rem }
.toolbar > button { flex: auto; gap: 0.25rem; padding-inline: 0.25rem; font-size: 0.8rem }

/* This stays in sight as the page scrolls, but can't leave the panel, so it never covers the paper. */
#unsaved {
  position: sticky;
  top: 0;
  z-index: 10;
  margin: 0;
  padding: 0.4rem 0.7rem;
  border: 1px solid var(--red);
  border-radius: 0.4rem;
  font-size: 0.82rem;
  line-height: 1.3;
  background: var(--raised);
  color: var(--red);
}

.notice {
  padding: 0.7rem 0.9rem 0.8rem;
  border: 1px solid var(--brass);
  border-radius: 0.4rem;
}

.notice h2 { display: flex; gap: 0.5rem; margin: 0 0 0.2rem; font: 600 1.25rem / 1.3 var(--font-heading); color: var(--paper) }
.notice p { margin: 0; font-size: 0.82rem; color: var(--quiet) }
.notice footer { display: flex; flex-wrap: wrap; gap: 0.4rem; margin-top: 0.6rem }
.notice button { flex: 1; padding-inline: 0.3rem }

dialog, .toast { --border: var(--line); border-color: var(--line); background: var(--raised) }
dialog { width: 38rem }
dialog :is(h2, h3) { font-family: var(--font-heading); font-size: 1.2rem; color: var(--paper) }
dialog h2 { font-size: 1.5rem }
dialog :is(p, li) { color: inherit }

#advice {
  position: relative;
  display: grid;
  place-items: center;
  min-height: 3rem;
  margin: 0;
  font: italic var(--advice-text) var(--font-heading);
  text-align: center;
  color: var(--paper);
}
