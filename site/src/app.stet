import icons { Icon }
import widgets/tabs
import ./desk
import ./game
import ./gauges { Gauges }
import ./hand
import ./picker { Picker }
import ./words

live advice = if hand.forecast is some(after) {
  words.outlook(game.current, after)
} else {
  words.advice(game.current)
}

view Page() {
  <main class="dark" on.keydown.escape={hand.let_go()}>
    <header>
      <h1>"Turn the Needle Around"</h1>
      <p>"Make it face backward, and stain as little paper as you can."</p>
    </header>
    <Picker/>
    <div class="desk">
      <tabs.Panel id="sheets"><desk.Paper/></tabs.Panel>
      <p id="advice" role="status">{@advice}</p>
    </div>
    <div class="panel">
      <Gauges shown={game.current} forecast={hand.forecast}/>
      <Toolbar/>
    </div>
  </main>
}

view Toolbar() {
  <div class="toolbar">
    <button disabled={not game.can_undo} on.click={game.take_back()}>
      <Icon name={icons.undo_2}/>"Undo"
    </button>
    <button disabled={game.is_clean} on.click={game.start_over()}>
      <Icon name={icons.file}/>"Clean sheet"
    </button>
  </div>
}
