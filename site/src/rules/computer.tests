import ./attempt { Attempt }
import ./score

// Saved bests and links hold flicks, so a change to the physics that moves these areas alters them
// too.
table recorded_area(sheet: Sheet) -> Int {
  :first   => 16_097
  :gate    => 16_590
  :posts   => 16_380
  :alley   => 16_943
  :thicket => 16_400
}

test "every sheet can be finished with three stars" {
  for sheet in Sheet.all {
    played = Attempt.replay(sheet.pins(), turn(sheet))
    expect played.is_complete() and played.flicks == turn(sheet)
    expect played.blot.area == recorded_area(sheet) and score.stars(played.blot.area) == 3
  }
}
