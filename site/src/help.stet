// How to play, and where the puzzle comes from.
import widgets/dialog

// The children are the list of keys.
pub view Help(children: view(), on.close) {
  <dialog.Dialog aria-label="How to play" on.close={on.close()}>
    <h2 tabindex="-1" autofocus>"How to play"</h2>
    <p>
      "Press anywhere on the needle, pull back and let go. A tap across an end spins it, and a tap "
      "along it slides it. The sliders do the same, with Place running from the eye to the point."
    </p>
    <ul>
      <li>"Every cell of paper that the needle crosses is stained, and counts once."</li>
      <li>
        "Turn either way. Any turning back is subtracted. In the list and the forecast, a round "
        "arrow shows whether the degrees are clockwise or counterclockwise."
      </li>
      <li>"You're done when the needle rests at least 180° round, and less than 190°."</li>
      <li>"The needle pivots against pins, and stops dead at the edge of the paper."</li>
    </ul>
    <p>
      "A finished turn earns a star, with a second for beating the circle and a third for beating "
      "the triangle. Choose a shape's card to trace it on the paper."
    </p>
    <h3>"Catching the needle"</h3>
    <p>
      "While the needle glides, press anywhere on the paper, or press S. It stops dead and stains "
      "nothing more, and if it faces backward, the turn is complete. Undo takes back the flick and "
      "its catch together. A replay can't be caught."
    </p>
    <h3>"Reworking a turn"</h3>
    <p>
      "Choose a flick in the list, even in a finished turn, and the paper goes back to just before "
      "it. Aim as usual to replace it or to insert a flick before it, or else remove it. The later "
      "flicks are then made again, and any that come after the turn is complete are dropped."
    </p>
    <ul>
      <li>"While you aim, a red outline shows the whole turn that you'd get."</li>
      <li>"Escape or Cancel leaves the turn as it was. Each change can be undone and redone."</li>
      <li>"A flick is blocked if a pin or the edge keeps both ends from moving a whole cell."</li>
      <li>"A later flick keeps its catch. A flick that you aim anew glides to its end."</li>
      <li>
        "Work on this puts your best, the computer's turn or a friend's on the sheet. Someone "
        "else's turn is borrowed, and sets no best and adds no stars until you make it smaller."
      </li>
    </ul>
    <h3>"The puzzle"</h3>
    <p>
      "In 1917 Sōichi Kakeya asked how little room a needle needs to turn around. Spinning on the "
      "spot takes a circle, and a three-point turn takes only a triangle. Abram Besicovitch later "
      "showed that there's no least area: with enough slides, a perfectly thin needle can make do "
      "with as little as you like."
    </p>
    <h3>"Keys"</h3>
    children()
    <footer><button class="primary" on.click={on.close()}>"Back to the needle"</button></footer>
  </dialog.Dialog>
}
