// Reads pseudocode. The first line gives each variable its starting value, blocks are indented by
// two spaces, and there's a space between words:
//
//     start n = 3, total = 0
//     while n > 0
//       total = total + n
//       n = n - 1
import unicode
import ./program {
  Action, Assignment, Comparison, Condition, Expression, Line, Operand, Operator, Place, Program,
  Test, Value,
}

// `reason` is in words for whoever wrote the line.
pub data Unreadable { reason: Text }

// `at` is the position of the first line of code that can't be read.
pub data UnreadableLine { at: Size, reason: Text }

// A line as it's written, before it's linked to the lines that may run after it.
type Source { depth: Size, has_whole_indent: Bool, text: Text }

pub fn program(text: Str) -> Program {
  lines = text.lines().filter(line => not line.is_blank())
  [heading, _, ..] = lines else fail Unreadable { reason: "it needs a start line, and then code" }
  (names, start_values) = start(heading)
  linked = code(lines[1..], names) catch e { fail Unreadable { reason: e.reason } }
  Program { names, start_values, lines: linked }
}

// Returns the variables' names and their values.
pub fn start(line: Str) -> (List<Text>, List<Value>) {
  misshapen = Unreadable { reason: "write a start line like this: start n = 3, total = 0" }
  spaced = single_spaced(line)
  settings = spaced.strip_prefix("start ") else fail misshapen
  var names = Set<Text>(), values = List<Value>()
  for setting in settings.split(',') {
    [name, "=", digits] = setting.words().list() else fail misshapen
    if not names.add(name) { fail Unreadable { reason: "\"{name}\" is given twice" } }
    value = number(digits)
      else fail Unreadable { reason: "\"{digits}\" isn't a whole number from -9999 to 9999" }
    values.push(value)
  }

  (names.keys(), values)
}

// None of the lines may be blank.
pub fn code(lines: [Str], names: [Text]) -> List<Line> {
  sources = lines.map(line => source(line))
  var linked = List<Line>()
  for at, each in sources {
    if misplacement(sources, at) is some(reason) { fail UnreadableLine { at, reason } }
    if each.is_else() { continue }
    follows_else = at > 0 and sources[at - 1].is_else()
    linked.push(Line {
      text: each.text,
      depth: each.depth,
      follows_else,
      action: action(sources, at, names) catch e { fail UnreadableLine { at, reason: e.reason } },
    })
  }

  linked
}

pub fn single_spaced(line: Str) -> Text { line.words().list().join(" ") }

fn source(line: Str) -> Source {
  (indent, _) = unicode.split_prefix_where(line, char => char.is_space())
  depth = indent.char_count().ceil_div(2)
  Source { depth, has_whole_indent: line.skip(0, " ") == depth * 2, text: single_spaced(line) }
}

fn Source.is_if(self) -> Bool { @text.starts_with("if ") }
fn Source.is_else(self) -> Bool { @text == "else" }
fn Source.is_while(self) -> Bool { @text.starts_with("while ") }
fn Source.opens_block(self) -> Bool { @is_if() or @is_else() or @is_while() }

// Every `if`, `else` and `while` has a block, nothing else does, and every `else` has its `if`.
// Returns how the line at `at` breaks that.
fn misplacement(sources: [Source], at: Size) -> Text? {
  this = sources[at]
  if not this.has_whole_indent { return "indent each block by two spaces, with no tabs" }

  deepest = match sources.get(at - 1) {
    some(above) => if above.opens_block() { above.depth + 1 } else { above.depth }
    none => 0
  }

  if this.depth > deepest {
    return "this is indented too far. A block goes two spaces in from its if, else or while"
  }

  follows_if = sources[..at].last_where(above => above.depth <= this.depth) is some(opener)
    and opener.is_if()
    and opener.depth == this.depth
  if this.is_else() and not follows_if { return "this else has no if lined up above it" }

  // If the next line's indent can't be read, that's the line to mend.
  has_block =
    sources.get(at + 1) is some(next) and (next.depth > this.depth or not next.has_whole_indent)
  if this.opens_block() and not has_block {
    return "this needs a line below it that's indented by two more spaces"
  }

  none
}

fn action(sources: [Source], at: Size, names: [Text]) -> Action {
  this = sources[at]
  words = this.text.words().list()
  if not this.opens_block() {
    [name, "=", ..] = words else fail Unreadable {
      reason: "write \"n = n + 1\", \"if n < 5\", \"else\" or \"while n < 5\", with spaces between words",
    }

    value = expression(words[2..], names)
    return :assign(Assignment { variable: variable(name, names), value, next: after(sources, at) })
  }

  end = block_end(sources, at)
  :test(Test {
    is_loop: this.is_while(),
    condition: condition(words[1..], names),
    if_true: place(sources, at + 1),
    if_false: if has_else(sources, at) { place(sources, end + 1) } else { after(sources, at) },
    body_end: numbered_lines(sources[..end]),
  })
}

// Returns the position just past the line at `at` and its block.
fn block_end(sources: [Source], at: Size) -> Size {
  var end = at + 1
  while end < sources.size and sources[end].depth > sources[at].depth { end += 1 }
  end
}

fn has_else(sources: [Source], at: Size) -> Bool {
  sources.get(block_end(sources, at)) is some(next)
    and next.is_else()
    and next.depth == sources[at].depth
}

// Returns where the program goes once the whole statement at `at` is over.
fn after(sources: [Source], at: Size) -> Place {
  end = block_end(sources, at)
  depth = sources[at].depth
  if has_else(sources, at) { return after(sources, end) }
  if end < sources.size and sources[end].depth == depth { return place(sources, end) }

  parent = sources[..at].find_last_where(above => above.depth < depth) else return :end
  if sources[parent].is_while() { place(sources, parent) } else { after(sources, parent) }
}

fn place(sources: [Source], at: Size) -> Place { :line(numbered_lines(sources[..at]) + 1) }

fn numbered_lines(sources: [Source]) -> Size { sources.count(each => not each.is_else()) }

fn condition(words: [Str], names: [Text]) -> Condition {
  for at, word in words {
    comparison = Comparison.all.first_where(each => each.symbol == word) else continue
    left = expression(words[..at], names)
    return Condition { left, comparison, right: expression(words[at + 1..], names) }
  }

  fail Unreadable { reason: "a test needs one of < <= > >= == !=, with a space on each side" }
}

fn expression(words: [Str], names: [Text]) -> Expression {
  if words.size % 2 == 0 {
    fail Unreadable { reason: "a value or an operator is missing, or a space between them" }
  }

  var rest = List<(Operator, Operand)>()
  for at in 1..words.size by 2 {
    operator = Operator.all.first_where(each => each.symbol == words[at])
      else fail Unreadable { reason: "\"{words[at]}\" isn't one of + - * div mod" }
    rest.push((operator, operand(words[at + 1], names)))
  }

  Expression { first: operand(words[0], names), rest }
}

fn operand(word: Str, names: [Text]) -> Operand {
  if number(word) is some(value) { return :number(value) }
  :variable(names.find(word) else fail Unreadable {
    reason: "\"{word}\" isn't a variable from the start line, or a whole number from -9999 to 9999",
  })
}

fn number(word: Str) -> Value? { Value.of(try word.to_int()) }

fn variable(name: Str, names: [Text]) -> Size {
  names.find(name)
    else fail Unreadable { reason: "\"{name}\" isn't a variable from the start line" }
}
