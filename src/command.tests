import ./blanks { invisible, spaces }
import ./plan
import ./samples { motor, steady }

// Whether a command on `later` waits for one on `earlier`, with current to spare.
fn share_a_motor(earlier: AxisName, later: AxisName) -> Bool {
  var runs = List<Run>()
  for axis in [earlier, later] { plan.add(edit runs, steady(axis, 1, 5), 0, 10) }
  runs[1].start == 5
}

test "no invisible character or kind of space makes a second axis" {
  for c in invisible { expect share_a_motor("stage x", "{c}sta{c}ge {c} x{c}") }
  for c in spaces { expect share_a_motor("stage x", "{c}stage{c}{c}x{c}") }
}

// What a person reads, and the ways that it can be typed.
table Letter | forms: [Str] {
  e          | ["e", "E"]
  accented   | ["é", "É", "e\u{301}", "E\u{200d}\u{301}"]
  one        | ["1"]
  dash       | ["-"]
}

// A letter of a name, which may begin a new word.
data Sign { letter: Letter, begins_word: Bool }

// The choices in typing a letter. Each number picks from a list.
data Typing { form: u8, gap: u8, more_gap: u8?, hidden: u16? }

fn spell(name: [Sign; 3], typings: [Typing; 3]) -> Text {
  var text = "x"
  for i, sign in name {
    typing = typings[i]
    if sign.begins_word {
      text.push_char(spaces[typing.gap % spaces.size])
      if typing.more_gap is some(n) { text.push_char(spaces[n % spaces.size]) }
    }

    if typing.hidden is some(n) { text.push_char(invisible[n % invisible.size]) }
    text.add(sign.letter.forms[typing.form % sign.letter.forms.size])
  }

  text
}

test "two names are one motor just when they read the same, however each was typed" (
  name: [Sign; 3],
  last: Sign,
  one: [Typing; 3],
  other: [Typing; 3],
) {
  expect share_a_motor(spell(name, one), spell(name, other))
  expect share_a_motor(spell(name, one), spell([name[0], name[1], last], other))
    == (last == name[2])
}

test "a run that an earlier release saved gets today's axis key, and keeps the rest" {
  command = motor("Stage  x", (4, 3), (2, 5))
  saved = RunV1 { command, axis_key: "stage  x", start: 70, passed_over: 9 }
  expect Run.upgrade(saved) == Run { command, axis_key: "stage x", start: 70, passed_over: 9 }
}
