// Links that show a turn to a friend.
import browser
import router
import widgets/toasts
import ./game
import ./replay
import ./rules/notation { Turn }

// The turn in the link that opened the page.
pub var received: Turn? = none

task open_link {
  text = router.query("turn") else return
  @received = notation.read(text)
  if @received is some(turn) {
    game.choose_sheet(turn.sheet)
    replay.play(:friend, turn.flicks)
  } else {
    toasts.show("That link doesn't hold a whole turn. It may have been cut short.", kind: :warning)
  }
}

pub action copy_link() {
  skip if running

  if game.current.flicks.size > notation.most_flicks {
    toasts.show("A link can hold only {notation.most_flicks} flicks.", kind: :warning)
    return
  }

  address = "{window.origin}{window.location.pathname}"
  text = notation.write(Turn { sheet: game.sheet, flicks: game.current.flicks })
  if await Clipboard.write("{address}?turn={text}") {
    toasts.show("Link copied. It replays your turn.", kind: :success)
  } else {
    toasts.show("This browser wouldn't copy the link.", kind: :error)
  }
}
