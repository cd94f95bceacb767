import icons { Icon }
import widgets/shortcuts
import widgets/tabs
import widgets/toasts
import widgets/tooltips
import ./desk
import ./flick_list { FlickList }
import ./foresight
import ./game
import ./gauges { Gauges }
import ./hand
import ./help { Help }
import ./picker { Picker }
import ./replay
import ./reworking
import ./rules/computer
import ./saving
import ./sliders { Sliders }
import ./sound
import ./verdict { Stamp, Terms, Verdict }
import ./words
import ./yardsticks { Yardsticks }

live advice = if replay.playing is some(watched) {
  words.commentary(watched.attempt)
} else if foresight.forecast is some(forecast) {
  words.outlook(forecast, game.current.blot.area)
} else if reworking.choice is some(choice) {
  words.instruction(choice.at, choice.is_inserting, game.current.was_caught(choice.at))
} else {
  words.advice(game.current)
}

type Command =
  | flick
  | catch_needle
  | previous
  | next
  | insert
  | remove
  | stop
  | undo
  | redo
  | clean_sheet
  | help

const commands: List<shortcuts.Command<Command>> = [
  shortcuts.Command { id: :flick, label: "Flick, replace or insert as the sliders say", keys: "f" },
  shortcuts.Command { id: :catch_needle, label: "Catch the gliding needle", keys: "s" },
  shortcuts.Command { id: :previous, label: "Choose the previous flick, or the last", keys: "p" },
  shortcuts.Command { id: :next, label: "Choose the next flick, or the first", keys: "n" },
  shortcuts.Command { id: :insert, label: "Switch between replacing and inserting", keys: "i" },
  shortcuts.Command { id: :remove, label: "Remove the chosen flick", keys: "x" },
  shortcuts.Command { id: :stop, label: "Stop aiming, reworking or watching", keys: "escape" },
  shortcuts.Command { id: :undo, label: "Undo", keys: "u" },
  shortcuts.Command { id: :redo, label: "Redo", keys: "r" },
  shortcuts.Command { id: :clean_sheet, label: "Take a clean sheet", keys: "c" },
  shortcuts.Command { id: :help, label: "Show this help", keys: "?" },
]

var shows_help = false

fn run(command: Command) {
  // During a replay, a key mustn't change a sheet that the player can't see.
  if replay.is_on and command != :help {
    if command == :stop { replay.stop() }
    return
  }

  match command {
    :flick => hand.flick_as_aimed()
    :catch_needle => game.make(:catch_needle)
    :previous => flick_list.step_to((reworking.choice?.at else game.current.flicks.size) - 1)
    :next => flick_list.step_to((reworking.choice?.at else -1) + 1)
    :insert => reworking.set_inserting(reworking.choice?.is_inserting == false)
    :remove => game.remove_chosen_flick()
    :stop => {
      hand.stop_aiming()
      reworking.call_off()
    }
    :undo => game.make(:undo)
    :redo => game.make(:redo)
    :clean_sheet => game.make(:start_over)
    :help => @shows_help = true
  }
}

view Page() {
  var listener = shortcuts.Listener()

  <main
    class="dark"
    on.pointerdown={if not event.touch { sound.wake() }}
    on.pointerup={sound.wake()}
    on.keydown={
      sound.wake()
      command = @listener.press(event, commands) else return

      // A held key may go on stepping or undoing, but mustn't make flicks that nobody aimed.
      if not (event.repeat and command == :flick) { run(command) }
    }
  >
    <Header/>
    <Picker/>
    <div class="desk">
      <tabs.Panel id="sheets">
        <desk.Paper/>
        if replay.shown.is_complete() { <Stamp area={replay.shown.blot.area}/> }
      </tabs.Panel>
      <p id="advice" role="status" class.reworking={reworking.choice is not none}>{@advice}</p>
    </div>
    <div class="panel">
      if saving.has_failed { <SaveWarning/> }
      <Gauges shown={replay.shown} forecast={foresight.forecast}/>
      <Toolbar/>
      <Yardsticks area={replay.shown.blot.area}/>
      if replay.playing is some(watched) {
        <replay.Banner watched={watched}/>
      } else if game.at_hand.is_complete() {
        <Verdict/>
      } else {
        <Sliders/>
        <Terms/>
      }
      <FlickList/>
    </div>
    if @shows_help {
      <Help on.close={@shows_help = false}><shortcuts.Sheet commands={commands}/></Help>
    }
    <toasts.ToastList/>
    <tooltips.Tooltips/>
  </main>
}

view SaveWarning() {
  <p id="unsaved" role="alert" on.mount={Window.scroll_into_view("unsaved")}>
    "Your turn can't be saved in this browser, and will be lost when you leave."
  </p>
}

view Toolbar() {
  <div class="toolbar">
    <button disabled={replay.is_on or not game.can_undo} on.click={game.make(:undo)}>
      <Icon name={icons.undo_2}/>"Undo"
    </button>
    <button disabled={replay.is_on or not game.can_redo} on.click={game.make(:redo)}>
      <Icon name={icons.redo_2}/>"Redo"
    </button>
    <button disabled={replay.is_on or game.is_clean} on.click={game.make(:start_over)}>
      <Icon name={icons.file}/>"Clean sheet"
    </button>
    <button on.click={replay.play(:computer, computer.turn(game.sheet))}>
      <Icon name={icons.play}/>"Show me"
    </button>
  </div>
}

view Header() {
  <header>
    <h1>"Turn the Needle Around"</h1>
    <sound.Switch/>
    <button class="icon" aria-label="Help" data-tip="Help" on.click={@shows_help = true}>
      <Icon name={icons.circle_question_mark}/>
    </button>
    <p>"Make it face backward, and stain as little paper as you can."</p>
  </header>
}
