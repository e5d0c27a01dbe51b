// Reads pseudocode. The first line gives each variable its starting value, blocks are indented by
// two spaces, and there's a space between words:
//
//     start n = 3, total = 0
//     while n > 0
//       total = total + n
//       n = n - 1
import ./program {
  Action, Assignment, Comparison, Condition, Expression, Line, Operand, Operator, Place, Program,
  Test, Value,
}

pub data Unreadable { text: Text }

// A line as it's written, before it's linked to the lines that may run after it.
type Source { depth: Size, text: Text }

pub fn program(text: Str) -> Program {
  lines = text.lines().filter(line => not line.is_blank())
  [heading, _, ..] = lines else fail Unreadable { text }
  (names, start_values) = variables(heading)
  sources = lines[1..].map(line => source(line))
  check_indentation(sources)

  var linked = List<Line>()
  for at, each in sources {
    if each.is_else() { continue }
    follows_else = at > 0 and sources[at - 1].is_else()
    linked.push(Line {
      text: each.text,
      depth: each.depth,
      follows_else,
      action: action(sources, at, names),
    })
  }

  Program { names, start_values, lines: linked }
}

fn variables(heading: Str) -> (List<Text>, List<Value>) {
  settings = heading.strip_prefix("start ") else fail Unreadable { text: heading }
  var names = List<Text>(), values = List<Value>()
  for setting in settings.split(',') {
    [name, "=", digits] = setting.words().list() else fail Unreadable { text: setting }
    if names.has(name) { fail Unreadable { text: setting } }
    names.push(name)
    values.push(number(digits) else fail Unreadable { text: digits })
  }

  (names, values)
}

fn source(line: Str) -> Source {
  spaces = line.skip(0, " ")
  if spaces % 2 != 0 { fail Unreadable { text: line } }
  Source { depth: spaces / 2, text: line.trim() }
}

fn Source.is_if(self) -> Bool { @text.starts_with("if ") }
fn Source.is_else(self) -> Bool { @text == "else" }
fn Source.is_while(self) -> Bool { @text.starts_with("while ") }
fn Source.opens_block(self) -> Bool { @is_if() or @is_else() or @is_while() }

// Every `if`, `else` and `while` has a block, nothing else does, and every `else` has its `if`.
fn check_indentation(sources: [Source]) {
  if sources[0].depth != 0 { fail Unreadable { text: sources[0].text } }
  for at, each in sources {
    next_depth = sources.get(at + 1)?.depth else 0
    fits = if each.opens_block() { next_depth == each.depth + 1 } else { next_depth <= each.depth }
    follows_if = sources[..at].last_where(above => above.depth <= each.depth) is some(opener)
      and opener.is_if()
      and opener.depth == each.depth
    if not fits or (each.is_else() and not follows_if) { fail Unreadable { text: each.text } }
  }
}

fn action(sources: [Source], at: Size, names: [Text]) -> Action {
  this = sources[at]
  words = this.text.words().list()
  if not this.opens_block() {
    [name, "=", ..] = words else fail Unreadable { text: this.text }
    value = expression(words[2..], names)
    return :assign(Assignment { variable: variable(name, names), value, next: after(sources, at) })
  }

  end = block_end(sources, at)
  :test(Test {
    is_loop: this.is_while(),
    condition: condition(words[1..], names),
    if_true: place(sources, at + 1),
    if_false: if has_else(sources, at) { place(sources, end + 1) } else { after(sources, at) },
    body_end: numbered_lines(sources[..end]),
  })
}

// Returns the position just past the line at `at` and its block.
fn block_end(sources: [Source], at: Size) -> Size {
  var end = at + 1
  while end < sources.size and sources[end].depth > sources[at].depth { end += 1 }
  end
}

fn has_else(sources: [Source], at: Size) -> Bool {
  sources.get(block_end(sources, at)) is some(next)
    and next.is_else()
    and next.depth == sources[at].depth
}

// Returns where the program goes once the whole statement at `at` is over.
fn after(sources: [Source], at: Size) -> Place {
  end = block_end(sources, at)
  depth = sources[at].depth
  if has_else(sources, at) { return after(sources, end) }
  if end < sources.size and sources[end].depth == depth { return place(sources, end) }

  parent = sources[..at].find_last_where(above => above.depth < depth) else return :end
  if sources[parent].is_while() { place(sources, parent) } else { after(sources, parent) }
}

fn place(sources: [Source], at: Size) -> Place { :line(numbered_lines(sources[..=at])) }

fn numbered_lines(sources: [Source]) -> Size { sources.count(each => not each.is_else()) }

fn condition(words: [Str], names: [Text]) -> Condition {
  for at, word in words {
    comparison = Comparison.all.first_where(each => each.symbol == word) else continue
    left = expression(words[..at], names)
    return Condition { left, comparison, right: expression(words[at + 1..], names) }
  }

  fail Unreadable { text: words.join(" ") }
}

fn expression(words: [Str], names: [Text]) -> Expression {
  if words.size % 2 == 0 { fail Unreadable { text: words.join(" ") } }
  var rest = List<(Operator, Operand)>()
  for at in 1..words.size by 2 {
    operator = Operator.all.first_where(each => each.symbol == words[at])
      else fail Unreadable { text: words[at] }
    rest.push((operator, operand(words[at + 1], names)))
  }

  Expression { first: operand(words[0], names), rest }
}

fn operand(word: Str, names: [Text]) -> Operand {
  if number(word) is some(value) { :number(value) } else { :variable(variable(word, names)) }
}

fn number(word: Str) -> Value? { Value.of(try word.to_int()) }

fn variable(name: Str, names: [Text]) -> Size {
  names.find(name) else fail Unreadable { text: name }
}
