// Reads printed reports as a person would, to check that they say just what's in them, whatever the
// form calls its screens and actions.

import random
import unicode
import ../form { Click, State }
import ../screen_report { Finding, Report }
import ../routes { Diverged, Route }

// Names are made of these: plain text, what can't be seen, and what looks like the report's own.
const pieces: List<Text> = [
  "pay",
  "é",
  " ",
  "\n",
  "\r",
  "\t",
  "\u{0}",
  "\u{1b}",
  "\u{85}",
  "\u{a0}",
  "\u{2028}",
  "\u{202e}",
  "\u{3164}",
  "\u{fe0f}",
  "\"",
  "\\",
  "n",
  ",",
  "-",
  ">",
  "->",
  "2. ",
  "(1 state):",
  "  (no way to finish from here on)",
]

fn random_name(edit rng: random.Rng) -> Text {
  var name = ""
  for _ in 0..rng.below(4) { name.add(pieces[rng.below(pieces.size)]) }
  name
}

// Unlike `named`, this takes any text as a screen.
fn state_on(screen: Str) -> State { State { screen, saved: [], is_ending: false } }

fn random_findings(edit rng: random.Rng) -> List<Finding> {
  var findings = List<Finding>()
  for _ in 0..rng.below(3) {
    var route = Route { start: state_on(random_name(edit rng)), clicks: [] }
    for _ in 0..rng.below(3) {
      route.clicks.push(Click {
        action: random_name(edit rng),
        state: state_on(random_name(edit rng)),
      })
    }

    turning_point = rng.below(route.clicks.size + 1)
    findings.push(Finding { screen: random_name(edit rng), state_count: 1, route, turning_point })
  }

  findings
}

// The part of a text that's still to be read.
type Reader { rest: Text }

fn Reader.skip(edit self, expected: Str) -> Bool {
  after = @rest.strip_prefix(expected) else return false
  @rest = copy after
  true
}

// Reads up to the separator, or else the end of the line.
fn Reader.read_until(edit self, separator: Str) -> Text {
  taken = copy @rest.cut_text(separator).0.cut('\n').0
  expect @skip(taken)
  taken
}

// A name in quotes is read as a Rust string. Nobody can see the spaces around one that isn't, or
// count those inside it.
fn Reader.read_name(edit self, separator: Str) -> Text {
  if not @skip("\"") {
    name = @read_until(separator).words().list().join(" ")
    expect not name.is_empty()
    return name
  }

  var name = ""
  while not @skip("\"") { name.push_char(@read_char()) }
  name
}

fn Reader.read_char(edit self) -> Char {
  if @skip(`\n`) { return '\n' }
  if @skip(`\r`) { return '\r' }
  if @skip(`\t`) { return '\t' }
  if @skip(`\u{`) {
    code = @read_until("}").parse_digits(16) else panic("an escape is in hex")
    expect @skip("}")
    return Char.of(u32(code)) else panic("an escape is of a character")
  }

  is_escaped = @skip(`\`)
  char = @rest.char_list().first() else panic("a quote is closed")
  expect char != '\n' and (not is_escaped or char is '"' | '\\') and @skip("{char}")
  char
}

fn Reader.read_findings(edit self, heading: Str, warning: Str) -> List<Finding> {
  var findings = List<Finding>()
  while @skip("\n\n{heading} on ") {
    screen = @read_name(" (1 state):\n")
    expect @skip(" (1 state):\n  start on ")
    var route = Route { start: state_on(@read_name(warning)), clicks: [] }, marked = List<Size>()
    loop {
      if @skip(warning) { marked.push(route.clicks.size) }
      if not @skip("\n  {route.clicks.size + 1}. ") { break }
      action = @read_name(" -> ")
      expect @skip(" -> ")
      route.clicks.push(Click { action, state: state_on(@read_name(warning)) })
    }

    [turning_point] = marked else panic("one step has the warning")
    findings.push(Finding { screen, state_count: 1, route, turning_point })
  }

  findings
}

fn is_all_visible(text: Str) -> Bool {
  text.char_list().all(
    char => char == '\n' or (unicode.is_printable(char) and not unicode.is_default_ignorable(char))
  )
}

test "many reports read back as they were" { read_back(each(0..1000)) }

// This one tries other names each time in a long run.
test "any report reads back as it was" (seed: Int) { read_back(seed) }

fn read_back(seed: Int) {
  var rng = random.new(seed)
  traps = random_findings(edit rng)
  unknown = random_findings(edit rng)
  var unreached_screens = List<Text>()
  for _ in 0..rng.below(4) { unreached_screens.push(random_name(edit rng)) }

  text = "{Report { outcome: :failed, state_count: 9, traps, unknown, unreached_screens }}"
  expect is_all_visible(text)

  var reader = Reader { rest: text }
  expect reader.skip("failed: found 9 states")
  expect reader.read_findings("Trap", "  (no way to finish from here on)") == traps
  expect reader.read_findings("Unknown", "  (no known way to finish)") == unknown

  var listed = List<Text>()
  heading = if unknown.is_empty() { "Never reached" } else { "Not reached within the budget" }
  while reader.skip(if listed.is_empty() { "\n\n{heading}: " } else { ", " }) {
    listed.push(reader.read_name(", "))
  }

  expect listed == unreached_screens and reader.rest == ""
}

test "the screen where a route diverged reads back as it was" {
  screen = pieces[each(0..pieces.size)] + pieces[each(0..pieces.size)]
  text = "{Diverged { route: Route { start: state_on("a"), clicks: [] }, at: 0, reached: state_on(screen) }}"
  expect is_all_visible(text)

  var reader = Reader { rest: text }
  expect reader.skip("a route didn't replay: click 1 led to a different state, on ")
  expect reader.read_name("\n") == screen and reader.rest == ""
}
