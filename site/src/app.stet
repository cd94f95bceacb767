import ./desk
import ./game
import ./gauges { Gauges }
import ./hand
import ./words

live advice = if hand.forecast is some(after) {
  words.outlook(game.current, after)
} else {
  words.advice(game.current)
}

view Page() {
  <main class="dark" on.keydown.escape={hand.let_go()}>
    <header>
      <h1>"Turn the Needle Around"</h1>
      <p>"Make it face backward, and stain as little paper as you can."</p>
    </header>
    <div class="desk">
      <desk.Paper/>
      <p id="advice" role="status">{@advice}</p>
    </div>
    <div class="panel"><Gauges shown={game.current} forecast={hand.forecast}/></div>
  </main>
}
