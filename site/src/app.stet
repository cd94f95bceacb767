import ./desk
import ./game
import ./hand

view Page() {
  <main class="dark" on.keydown.escape={hand.let_go()}>
    <header>
      <h1>"Turn the Needle Around"</h1>
      <p>"Make it face backward, and stain as little paper as you can."</p>
    </header>
    <div class="desk"><desk.Paper/></div>
    <p id="area">{game.current.blot.area.with_commas()}</p>
  </main>
}
