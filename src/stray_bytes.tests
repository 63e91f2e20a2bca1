// Keys that the game has no use for, and keys whose bytes arrive in pieces. main.tests sends some
// of these with real gaps between the pieces.
import ./game { Screen }
import ./tester { Tester, after_keys }

test "an arrow with Shift or Ctrl doesn't start the round" {
  var tester = after_keys("\r")
  tester.press(each("\x1b[1;2C", "\x1b[1;5D"))
  expect tester.state.screen is :briefing and tester.screen().contains("Round 1 of 3")
}

test "Alt with a key counts as Esc and then that key, so Alt-X, Alt-R and Alt-Q act during play" {
  expect after_keys("\rf\x1bx").state.screen is :report
  expect after_keys("\rf\x1br").state.screen is :briefing
  expect after_keys("\rf\x1bq").session.has_quit()
}

// What terminals send for one key: a character, or a sequence for a function key, an arrow or the
// keypad. Ctrl-C is left out, since it quits anywhere.
fn single_keys() -> List<Text> {
  var keys: List<Text> = ["é", "→"]
  for byte in u8(0)..=127 {
    if byte != 3 { keys.push("{Char(byte)}") }
    if byte.is_letter() { keys += ["\x1b[{Char(byte)}", "\x1bO{Char(byte)}"] }
    if byte is 'A'..='E' { keys.push("\x1b[[{Char(byte)}") }
  }

  for number in 1..=34 { keys.push("\x1b[{number}~") }
  keys
}

test "during play, no key by itself ends the round or the program" {
  start = Tester.at(:playing).state
  harmful = single_keys().filter(key => {
    var tester = Tester.new(start)
    tester.press(key)
    not tester.can_go_on_with(start)
  })

  expect harmful == []
}

// Each way that these bytes can arrive, as a list of pieces.
fn ways_to_split(bytes: Str) -> List<List<Text>> {
  var ways: List<List<Text>> = [[bytes]]
  for cut in 1..bytes.size {
    for rest in ways_to_split(bytes[cut..]) { ways.push(["{bytes[..cut]}"] + rest) }
  }

  ways
}

test "no arrow ends the round or the program, in whatever pieces it arrives" {
  start = Tester.at(each(Screen.playing, :paused)).state
  prefix = each("\x1b[", "\x1bO", "\x1b[1;2", "\x1b[1;5")

  // With Shift or Ctrl, rxvt sends a small letter.
  letters = if prefix.size == 2 { "ABCDabcd" } else { "ABCD" }
  arrivals = letters.char_list().flat_map(letter => ways_to_split("{prefix}{letter}"))
  harmful = arrivals.filter(pieces => {
    var tester = Tester.new(start)
    for piece in pieces { tester.press(piece) }
    not tester.can_go_on_with(start)
  })

  expect harmful == []
}
