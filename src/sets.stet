// Reads a tutor's set of exercises, and refuses one that a student couldn't read or finish.
//
//     set Week 3
//
//     exercise Doubling
//     start n = 3
//     start n = 5
//     n = n * 2
import unicode
import ./exercises { Entry, Exercise }
import ./parse
import ./program { Line, Program, Value }
import ./progress { Definition, Identity, Opening, Origin }
import ./real_run

const max_exercises = 14
const max_starts = 5
const max_variables = 3
const max_letters = 5
const max_code_lines = 7
const max_code_columns = 27
const max_title_columns = 17

const reserved_words = ["if", "else", "while", "div", "mod", "set", "start", "line", "end"]

pub data TutorSet { name: Text, entries: List<Entry> }

pub fn TutorSet.opening(self) -> Opening {
  Opening { set: @name, exercises: @entries.map(entry => entry.identity) }
}

// `line` counts from 1, and includes the blank lines.
pub data Fault { line: Int, reason: Text }

// Has the first fault above the exercises, if any, and then the first in each faulty exercise.
pub data Refused { faults: List<Fault> }

type FileLine { number: Int, text: Text, is_utf8: Bool }

// Whether the real run ends from each start, and an attempt from any of them is recorded as one at
// this exercise, which isn't a built-in one.
spec fn is_sound(entry: Entry) -> Bool {
  entry.identity.definition is not none
    and 1 <= entry.turns.size <= 5
    and every turn in entry.turns {
      turn.program.ends_within(turn.program.start_row(), 50)
        and turn.title == entry.identity.title
        and turn.origin?.definition == entry.identity.definition
    }
}

pub fn read(contents: [u8]) -> TutorSet {
  claim if succeeds {
    result.entries.size <= 14 and every entry in result.entries { is_sound(entry) }
  }

  parts = sections(contents)
  var faults = List<Fault>()
  name = set_name(parts[0], parts.get(1)?.first()?.number) catch fault {
    faults.push(fault)
    ""
  }

  var entries = List<Entry>(), titles = Set<Text>()
  for at, section in parts[1..] {
    invariant entries.size <= at and (at <= max_exercises or not faults.is_empty())

    if at == max_exercises {
      faults.push(section[0].fault("a set has at most {max_exercises} exercises"))
      continue
    }

    entry = read_exercise(name, section, edit titles) catch fault {
      faults.push(fault)
      continue
    }

    entries.push(entry)
  }

  if not faults.is_empty() { fail Refused { faults } }
  TutorSet { name, entries }
}

// Returns the lines above the first exercise, and then each exercise's, leaving out the blank ones.
fn sections(contents: [u8]) -> List<List<FileLine>> {
  var found = List<List<FileLine>>(), section = List<FileLine>()
  for at, bytes in (contents.strip_prefix("\u{feff}") else contents).split('\n').list() {
    line = FileLine {
      number: at + 1,
      text: bytes.trim_end().utf8_lossy(),
      is_utf8: bytes.utf8() is not none,
    }

    if line.begins_with("exercise") { found.push(replace(edit section, [])) }
    if not line.text.is_empty() { section.push(line) }
  }

  found + [section]
}

// `first_exercise` is the number of the first `exercise` line.
fn set_name(lines: [FileLine], first_exercise: Int?) -> Text {
  unnamed = "begin the file with the set's name, like this: set Week 3"
  heading = lines.first() else fail Fault { line: first_exercise else 1, reason: unnamed }
  heading.check_heading()
  if not heading.begins_with("set") { fail heading.fault(unnamed) }

  name = heading.label_after("set", "the set's name")
  if lines.get(1) is some(stray) {
    fail stray.fault("begin each exercise with its title, like this: exercise Doubling")
  }

  if first_exercise is none { fail heading.fault("the set needs at least one exercise") }
  name
}

// Fails with the fault on the lowest line, but only tries the runs if there's no other. A faulty
// exercise's title is taken too, so that one check finds both it and a later one with that title.
fn read_exercise(set: Str, section: [FileLine], edit titles: Set<Text>) -> Entry {
  claim if succeeds { is_sound(result) }

  (heading, body) = (section[0], section[1..])
  heading.check_heading()
  title = heading.label_after("exercise", "the title")
  if not titles.add(title) {
    fail heading.fault("an earlier exercise has the title \"{title}\"")
  }

  start_count = body.find_where(line => not line.is_start()) else body.size
  if start_count == 0 {
    fail heading.fault("the exercise needs a start line below its title, like this: start n = 3")
  }

  if start_count == body.size {
    fail heading.fault("the exercise needs code below its start lines")
  }

  read_body(set, title, body[..start_count], body[start_count..])
}

fn read_body(set: Str, title: Str, start_lines: [FileLine], code_lines: [FileLine]) -> Entry {
  require not start_lines.is_empty()

  claim if succeeds { is_sound(result) }

  (names, starts) = read_starts(start_lines)
  lines = read_code(code_lines, names)
  definition = Definition {
    set,
    starts: starts.map(values => start_text(names, values)),
    code: code_lines.map(line => line.tidied()),
  }

  var turns = List<Exercise>()
  for at, start_values in starts {
    program = Program { names, start_values, lines }
    steps = real_run.count_steps(program) catch stall {
      fail start_lines[at].fault("from this start, {stall.reason()}")
    }

    origin = Origin { definition, start: definition.starts[at] }
    turns.push(Exercise { title, program, steps, origin })
  }

  Entry { identity: Identity { title, definition }, turns }
}

fn start_text(names: [Text], values: [Value]) -> Text {
  List.filled_by(names.size, at => "{names[at]} = {values[at]}").join(", ")
}

// Returns the variables' names, and their values in each start.
fn read_starts(lines: [FileLine]) -> (List<Text>, List<List<Value>>) {
  claim if succeeds { result.1.size == lines.size and lines.size <= max_starts }

  var first_names = List<Text>(), starts = List<List<Value>>()
  for at, line in lines {
    if at == max_starts {
      fail line.fault("an exercise has at most {max_starts} start lines")
    }

    (names, values) = read_start(line)
    if at == 0 { first_names = names }
    if names != first_names {
      fail line.fault(
        "each start needs the same variables in the same order: {first_names.join(", ")}"
      )
    }

    starts.push(values)
  }

  (first_names, starts)
}

fn read_start(line: FileLine) -> (List<Text>, List<Value>) {
  line.check_heading()
  (names, values) = parse.start(line.text) catch e { fail line.fault(e.reason) }
  for name in names {
    if reserved_words.has(name) {
      fail line.fault("\"{name}\" is a reserved word, so give the variable another name")
    }

    if name.size > max_letters or not name.bytes.all(letter => letter is 'a'..='z') {
      fail line.fault("the variable \"{name}\" has to be 1 to {max_letters} letters from a to z")
    }
  }

  if names.size > max_variables {
    fail line.fault("an exercise has at most {max_variables} variables")
  }

  (names, values)
}

fn read_code(lines: [FileLine], names: [Text]) -> List<Line> {
  // One line too many is a fault, so none below it can have the first.
  texts = lines.first_items(max_code_lines + 1).map(line => line.text[..])
  code = parse.code(texts, names) catch e {
    check_code(lines[..=e.at])
    fail lines[e.at].fault(e.reason)
  }

  check_code(lines)
  code
}

// Looks for the faults that the parser knows nothing of.
fn check_code(lines: [FileLine]) {
  for at, line in lines {
    line.check_characters()
    if line.begins_with("set") { fail line.fault("a file has just one set line, at its top") }
    if line.is_start() { fail line.fault("start lines go above the code") }
    if at == max_code_lines {
      fail line.fault("code has at most {max_code_lines} lines, counting else")
    }

    columns = unicode.display_width(line.tidied())
    if columns > max_code_columns {
      fail line.fault(
        "this is {columns} columns wide with its indent, and only {max_code_columns} fit"
      )
    }
  }
}

fn FileLine.fault(self, reason: Str) -> Fault { Fault { line: @number, reason } }

fn FileLine.begins_with(self, keyword: Str) -> Bool { unicode.words(@text).first() == keyword }

// Keeps the indent, and drops the extra spaces.
fn FileLine.tidied(self) -> Text { " ".repeat(@text.skip(0, " ")) + parse.single_spaced(@text) }

// `start = 1` is meant as code.
fn FileLine.is_start(self) -> Bool { @begins_with("start") and @text.words().get(1) != "=" }

// This comes before any fault that quotes the line, so a file can't send codes to the terminal.
fn FileLine.check_characters(self) {
  if not @is_utf8 {
    fail @fault("this isn't UTF-8. Save the file as plain UTF-8 text")
  }

  for char in @text.chars {
    if char == '\t' or unicode.is_printable(char) { continue }
    code_point = "U+{Int(char).hex(4).upper_ascii()}"
    fail @fault("this has a character that isn't printable ({code_point}). Type the line again")
  }
}

fn FileLine.check_heading(self) {
  @check_characters()
  if @text != @text.trim_start() {
    fail @fault("only code is indented, so remove this line's indent")
  }
}

// Returns the name or the title that follows the line's first word.
fn FileLine.label_after(self, keyword: Str, what: Str) -> Text {
  written = @text.trim_prefix(keyword).trim()
  if written.has('\t') { fail @fault("{what} has a tab, which isn't printable") }

  label = parse.single_spaced(written)
  if not 1 <= unicode.display_width(label) <= max_title_columns {
    fail @fault("{what} has to be 1 to {max_title_columns} columns wide")
  }

  label
}
