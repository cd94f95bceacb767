// The row of sheets to choose from.
import widgets/tabs
import ./game
import ./replay
import ./rules/score
import ./rules/sheets { Sheet }
import ./saving
import ./verdict { Stars }

pub view Picker() {
  <div class="picker">
    <tabs.Tabs
      id="sheets"
      aria-label="Sheets"
      items={Sheet.all}
      selected={game.sheet}
      on.select={
        replay.stop()
        game.choose_sheet(value)
      }
    >
      view label(sheet) {
        <svg viewBox="90 110 320 270" aria-hidden="true">
          <path d="M150 250H350"/>
          for i, pin in sheet.pins() key i { <circle cx={pin.x} cy={pin.y} r="12"/> }
        </svg>
        <span>{sheet.title}</span>
        <Stars earned={saving.bests.on(sheet).map(best => score.stars(best.area)) else 0}/>
      }
    </tabs.Tabs>
  </div>
}
