/* Where each part of the page goes. Every rule that goes by the size of the screen is here.

   There are three layouts, and each screen gets just one.

     Wide       sideways, and over 40rem across    The controls are in a column beside the paper.
     Narrow     sideways, and 35 to 40rem across   The same, with the column squeezed.
     Stacked    upright, or up to 35rem across     The controls are above and below the paper.

   After them come three fittings, which go by the room that one part has. */

main {
  display: grid;
  place-content: center;
  min-height: 100dvh;

  /* The parts' own style sheets read these. */
  --title-size: 1.85rem;
  --tagline-size: 1em;
  --advice-text: 1.05rem / 1.25;
  --small-advice-text: 0.85rem / 1.15;
  --gauge-figure-size: 1.9rem;
  --gauge-forecast-size: 0.9rem;
  --gauge-words-size: 0.8rem;
  --shape-height: 4.6rem;
}

main > header { grid-area: header }
.picker { grid-area: picker }
.desk { grid-area: desk; top: 0.5rem; align-self: start }
.panel { grid-area: panel; display: flex; flex-direction: column; gap: 1rem }
.gauges { display: grid; grid-template-columns: 3.75rem 1fr 1fr; gap: 0.75rem; align-items: center }
.yardsticks { display: grid; grid-auto-columns: minmax(0, 1fr); grid-auto-flow: column; gap: 0.35rem }

/* Wide and Narrow keep the paper in sight while the controls scroll past it. */
@media (orientation: landscape) and (width > 35rem) {
  main {
    grid-template-areas: "desk header" "desk picker" "desk panel";
    grid-template-rows: auto auto 1fr;
  }

  .desk { position: sticky }
}

/* Wide. The paper is as large as the window allows. */
@media (orientation: landscape) and (width > 40rem) {
  main {
    grid-template-columns: minmax(15rem, min(100dvh - 4.75rem, 62rem)) minmax(21rem, 25rem);
    gap: 0.9rem min(3vw, 2.5rem);
    padding: 1.25rem min(2vw, 1.5rem) 0.5rem;
  }
}

/* Narrow. The paper gives way, so that the controls still fit beside it. */
@media (orientation: landscape) and (35rem < width <= 40rem) {
  main {
    grid-template-columns: minmax(0, calc(100dvh - 4.75rem)) minmax(18.75rem, 1fr);
    gap: 0.5rem 0.6rem;
    padding: 0.75rem 0.6rem 0.5rem;
  }
}

/* Stacked. A swipe on the paper never scrolls, so the paper leaves some of the screen free. */
@media (orientation: portrait), (width <= 35rem) {
  main {
    grid-template: "header" "picker" "desk" "panel" / minmax(0, 38rem);
    align-content: start;
    gap: 0.5rem 0.6rem;
    padding: 0.75rem 0.6rem 2rem;
  }

  .desk [role="tabpanel"] { max-width: max(15rem, 100svh - 13rem); margin-inline: auto }
}

/* Narrow and Stacked are for phones, and save what height they can. */
@media (orientation: portrait), (width <= 40rem) {
  main { --title-size: 1.5rem; --tagline-size: 0.82rem }

  /* A third line of forecast mustn't move the sliders under a finger. */
  #advice.reworking { --advice-text: var(--small-advice-text) }

  /* A warning comes first, and then a result or a replay's buttons, which have to be seen without
     scrolling. The shapes go last, so that the sliders are on the screen with the paper. */
  .panel > #unsaved { order: 1 }
  .panel > .notice { order: 2 }
  .panel > * { order: 3 }
  .panel > .yardsticks { order: 4 }
}

/* On a short screen, long advice mustn't push the paper off the top. */
@media (height <= 30rem) {
  main { --advice-text: var(--small-advice-text) }
}

/* The gauges shrink where the panel is slim, which is on an upright phone or beside a small paper. */
@media (width <= 30rem), (orientation: landscape) and (width <= 48rem) {
  main { --gauge-figure-size: 1.5rem; --gauge-forecast-size: 0.72rem; --gauge-words-size: 0.72rem }
  .gauges { grid-template-columns: 2.5rem 1.25fr 1fr; gap: 0.5rem }

  /* These words give way to a wide forecast, which would otherwise run off the side. */
  #turning { contain: inline-size; overflow: hidden; text-overflow: ellipsis }
}

/* A tall window has room for larger shapes, two by two, above the list of flicks. */
@media (orientation: landscape) and (height >= 72rem) {
  main { --shape-height: clamp(4.6rem, 50dvh - 30.5rem, 10rem) }
  .yardsticks { grid-auto-flow: row; grid-auto-rows: 1fr; grid-template-columns: 1fr 1fr }
}
