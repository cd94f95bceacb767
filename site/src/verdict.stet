// What the player is told when a turn is complete.
import ./game
import ./rules/score
import ./rules/sheets { Sheet }
import ./sharing
import ./words

pub view Verdict() {
  live area = game.current.blot.area

  <section class="notice" aria-label="Result">
    <h2><Stars earned={score.stars(@area)}/>{words.headline(score.stars(@area))}</h2>
    <p id="against-shapes">{words.against_shapes(@area)}</p>
    <Terms/>
    if game.best is some(best) and (game.current.counts_for_player() or @area >= best.area) {
      <p id="against-best">{words.against_best(game.current, best)}</p>
    }
    if game.dropped > 0 { <p id="dropped">{words.dropped(game.dropped)}</p> }
    <footer>
      <button class="primary" on.click={game.make(:start_over)}>"Try again"</button>
      if Sheet.all.get(Int(game.sheet) + 1) is some(next) {
        <button on.click={game.choose_sheet(next)}>"Next sheet"</button>
      }
      <button on.click={sharing.copy_link()}>"Copy link"</button>
    </footer>
  </section>
}

// What a borrowed turn has to beat.
pub view Terms() {
  if game.current.borrowed_area is some(area) {
    <p id="borrowed">{words.against_borrowed(game.current, area)}</p>
  }
}

// This is pressed on the corner of the paper.
pub view Stamp(area: Int) {
  <div class="stamp" aria-hidden="true">
    "Turned"<b>{area.with_commas()}</b><Stars earned={score.stars(area)}/>
  </div>
}

pub view Stars(earned: Int) {
  <span class="stars" role="img" aria-label="{earned} of 3 stars">
    {"★".repeat(earned)}<span class="unearned">{"★".repeat(3 - earned)}</span>
  </span>
}
