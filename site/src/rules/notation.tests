const whole = "first_21.-85.55_8.-173.37_82.123.54_89.9.38_21.-7.29_16.-108.57"

test "what's written parses as it was" (sheet: Sheet, first: Flick, rest: [Flick; 3]) {
  turn = Turn { sheet, flicks: [first, rest[0], rest[1], rest[2]] }
  expect parse(write(turn)) == turn
}

expect read(whole).map(write) == whole

test "text that's damaged isn't a turn" {
  expect parse(each("", "first", "first_", "moon_1.2.3", "first_1.2", "first_1.2.3.4")) is none
}

test "numbers that are out of range aren't a turn" {
  expect parse(each("first_101.0.5", "first_5.181.5", "first_5.0.0", "first_5.0.x")) is none
}

test "flicks that stop short, or that go on after the end, aren't a turn" {
  expect read("first_21.-85.55_8.-173.37") is none
  expect read(whole + "_50.0.10") is none
}

test "a turn can have 200 flicks and no more" {
  expect parse("first" + "_50.0.1".repeat(200)) is not none
  expect parse("first" + "_50.0.1".repeat(201)) is none
}

test "flicks that make a turn on one sheet aren't a turn on another" {
  expect read(whole.replace("first", "gate")) is none
}

// Left alone, its last flick would go on to 194°.
const caught = "first_20.-90.55_10.-170.35_80.120.55_90.10.40_20.-10.30_15.-110.60.c130"

test "a catch is a fourth part of its flick, without which the turn isn't whole" {
  expect read(caught).map(write) == caught and read(caught)?.flicks.last()?.caught_after == 130
  expect read(caught.replace(".c130", each("", ".", ".c", ".c1", ".c13"))) is none
}

test "a catch that's damaged isn't a turn" {
  expect parse("first_1.2.3." + each("c-1", "cx", "c4.c4", "c99999999999999999999")) is none
}
