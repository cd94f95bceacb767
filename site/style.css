@import "stet/look";

@palette { color: #d9583a; gray: cool }

:root {
  --desk: #161b29;
  --raised: #232a3e;
  --line: #363f58;
  --quiet: #a7b0c6;
  --paper: #f1e7d0;
  --ink: #2f4aa0;
  --wet-ink: #7d9bf5;
  --red: #ff9478;
  --brass: #e8bb57;
  --font-heading: "Iowan Old Style", "Palatino Linotype", Palatino, Georgia, "Liberation Serif", serif;
}

body {
  background: radial-gradient(circle at 35% 30%, #232b40, var(--desk) 70%) var(--desk);
}

/* The paper is as large as the window allows, and everything else is in a column beside it. */
main {
  display: grid;
  grid-template:
    "desk header" auto
    "desk picker" auto
    "desk panel" 1fr / minmax(15rem, min(100dvh - 4.75rem, 62rem)) minmax(21rem, 25rem);
  gap: 0.9rem min(3vw, 2.5rem);
  place-content: center;
  min-height: 100dvh;
  padding: 1.25rem min(2vw, 1.5rem) 0.5rem;
  background: none;
}

main > header { grid-area: header; display: grid; grid-template-columns: 1fr auto auto; gap: 0 0.3rem; align-items: center }
main > header h1 { margin: 0; font-size: 1.85rem; line-height: 1.1; color: var(--paper) }
main > header p { grid-column: 1 / -1; margin: 0.3rem 0 0; color: var(--quiet) }

button:not(.primary, .plain, [role="tab"]) { background: var(--raised); box-shadow: inset 0 0 0 1px var(--line) }
button:not(.primary, .plain, [role="tab"], :disabled):hover { background: var(--line) }

.desk { grid-area: desk; position: sticky; top: 0.5rem; align-self: start }
.desk [role="tabpanel"] { position: relative; container-type: inline-size; margin: 0; padding: 0 }
.toolbar { display: flex; flex-wrap: wrap; gap: 0.3rem }
.toolbar > button { flex: auto; gap: 0.25rem; padding-inline: 0.25rem; font-size: 0.8rem }
.panel { grid-area: panel; display: flex; flex-direction: column; gap: 1rem }

/* This stays in sight as the page scrolls, but can't leave the panel, so it never covers the paper. */
#unsaved {
  position: sticky;
  top: 0;
  z-index: 10;
  order: -2;
  margin: 0;
  padding: 0.4rem 0.7rem;
  border: 1px solid var(--red);
  border-radius: 0.4rem;
  font-size: 0.82rem;
  line-height: 1.3;
  background: var(--raised);
  color: var(--red);
}

.notice {
  padding: 0.7rem 0.9rem 0.8rem;
  border: 1px solid var(--brass);
  border-radius: 0.4rem;
}

.notice h2 { display: flex; gap: 0.5rem; margin: 0 0 0.2rem; font: 600 1.25rem / 1.3 var(--font-heading); color: var(--paper) }
.notice p { margin: 0; font-size: 0.82rem; color: var(--quiet) }
.notice footer { display: flex; flex-wrap: wrap; gap: 0.4rem; margin-top: 0.6rem }
.notice button { flex: 1; padding-inline: 0.3rem }

dialog, .toast { --border: var(--line); border-color: var(--line); background: var(--raised) }
dialog { width: 38rem }
dialog :is(h2, h3) { font-family: var(--font-heading); font-size: 1.2rem; color: var(--paper) }
dialog h2 { font-size: 1.5rem }
dialog :is(p, li) { color: inherit }

#advice {
  position: relative;
  display: grid;
  place-items: center;
  min-height: 3rem;
  margin: 0;
  font: italic 1.05rem / 1.25 var(--font-heading);
  text-align: center;
  color: var(--paper);
}

@media (max-width: 40rem), (orientation: portrait) {
  main {
    grid-template-columns: minmax(0, calc(100dvh - 4.75rem)) minmax(18.75rem, 1fr);
    gap: 0.5rem 0.6rem;
    padding: 0.75rem 0.6rem 0.5rem;
  }

  main > header h1 { font-size: 1.5rem }
  main > header p { font-size: 0.82rem }

  /* A third line of forecast mustn't move the sliders under a finger. */
  #advice.reworking { font-size: 0.85rem; line-height: 1.15 }

  /* A result has to be seen without scrolling past the rest of the panel. */
  .notice { order: -1 }
}

/* Long advice mustn't push the paper off the top of a short screen. */
@media (max-height: 30rem) {
  #advice { font-size: 0.85rem; line-height: 1.15 }
}

/* With no room for a column beside the paper, the rest goes above and below it. A swipe on the paper
   never scrolls, so it has to leave some of the screen free. */
@media (max-width: 35rem), (orientation: portrait) {
  main {
    grid-template: "header" "picker" "desk" "panel" / minmax(0, 38rem);
    align-content: start;
    padding-bottom: 2rem;
  }

  .desk { position: static }
  .desk [role="tabpanel"] { max-width: max(15rem, 100svh - 13rem); margin-inline: auto }
}
