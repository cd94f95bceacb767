// How far the needle has turned, and how much it has stained.
import ./degrees { Degrees }
import ./rules/attempt { Attempt }
import ./rules/needle { degree }
import ./rules/prospect { Forecast }
import ./words

pub view Gauges(shown: Attempt, forecast: Forecast?) {
  <div class="gauges">
    <Dial rotation={shown.rotation()} is_complete={shown.is_complete()}/>
    <dl>
      <dt>"Turned"</dt>
      <dd class="figure">
        <b id="turned">"{words.degrees(shown.rotation())}°"</b>
        if forecast?.after_all is some(turn) {
          <span id="next-turned">"→ "<Degrees rotation={turn.rotation}/></span>
        }
      </dd>
      <dd id="turning">{words.turning(shown)}</dd>
    </dl>
    <dl>
      <dt>"Stained"</dt>
      <dd class="figure">
        <b id="area">{shown.blot.area.with_commas()}</b>
        if forecast is some(seen) and words.next_area(seen, shown.blot.area) is some(figure) {
          <span id="next-area">{figure}</span>
        }
      </dd>
      <dd id="flicks">"cells, in {shown.flicks.size.with_noun("flick", "flicks")}"</dd>
    </dl>
  </div>
}

// A compass whose hand points as the needle does. The mark on its left is where the hand must stop.
view Dial(rotation: Int, is_complete: Bool) {
  degrees = F64(rotation) / F64(degree)
  way = if rotation < 0 { -1 } else { 1 }

  <svg viewBox="-30 -30 60 60" aria-hidden="true" class.complete={is_complete}>
    <circle class="rim" r="25"/>
    <g transform="scale(1 {way})">
      <circle
        class="swept"
        r="25"
        pathLength="360"
        stroke-dasharray="{min(degrees.abs(), 360.0)} 360"
      />
      <circle class="goal" r="25" pathLength="360" stroke-dasharray="0 180 10 170"/>
    </g>
    <path
      id="hand"
      d="M19 0L-13 3.2A3.2 3.2 0 0 1-13-3.2Z"
      transform="rotate({degrees.to_fixed(1)})"
    />
  </svg>
}
