// Why a link reads back as the turn that it was written for.
part of notation

proof fn parses_as_written(turn: Turn) {
  claim if 1 <= turn.flicks.size <= 200 { parse(write(turn)) == turn }

  if turn.flicks.size == 0 { return }
  spec rest = spelled(turn.flicks[0]) + listed(turn.flicks[1..])
  prove listed(turn.flicks) == ['_'] + rest
  splits_into_flicks(turn.flicks)
}

proof fn splits_into_flicks(flicks: [Flick]) {
  require flicks.size > 0
  claim (spelled(flicks[0]) + listed(flicks[1..])).parts('_') == flicks.map(spelled)

  if flicks.size > 1 {
    splits_into_flicks(flicks[1..])
    prove listed(flicks[1..]) == ['_'] + spelled(flicks[1]) + listed(flicks[2..])
  }
}

proof fn has_its_parts(tap: Flick) {
  claim spelled(tap).parts('.')
    == [signed_decimal(tap.place), signed_decimal(tap.angle), signed_decimal(tap.strength)]
      + (if tap.caught_after is some(count) { [['c'] + signed_decimal(count)] } else { [] })
  claim not spelled(tap).has('_')
}
