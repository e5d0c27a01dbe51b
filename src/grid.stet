// The screen for one exercise: its code, the table, and what to do next.
import unicode
import extra/term_ui as ui
import extra/tui { Run, Style }
import ./attempt { Attempt, Notice }
import ./draft { Draft }
import ./feedback
import ./layout { Layout, room_for_message }
import ./marking { Mark }
import ./program { Place, Program }
import ./sheet { MarkedRow, Sheet }

// The step's number and the line's cell share one width. Each cell is followed by its mark.
const step_width = 3
const step_and_line_width = 8
const value_width = 6

// A short table is filled out with empty rows to this height, counting the start. It's the same for
// every exercise, so that it doesn't tell how many steps are left.
const filled_out_rows = 8

const bold = Style { bold: true }
const dim = Style { dim: true }

const introduction = """
  Type each cell, then Enter.
  Each line that runs is a step, even an if or a while.
  ✓ right   ✗ new mistake
  ~ carried forward from a mistake, and costs nothing
  """

// Each mark has a sign as well as a color, for a terminal or a student that can't tell colors
// apart.
table look(mark: Mark) -> (Str, Style) {
  :right   => ("✓", Style { color: :green })
  :carried => ("~", Style { color: :yellow })
  :fresh   => ("✗", Style { color: :red, bold: true })
}

pub fn show(attempt: Attempt, screen_width: Size, screen_height: Size, has_save_failed: Bool) {
  program = attempt.sheet.program
  code = listing(program, marked_line(attempt))
  rows_below_code = screen_height - code.size
  told = message(attempt, screen_width, room_for_message(rows_below_code))
  layout = Layout(rows_below_code, height_of(told, screen_width), has_save_failed)

  if layout.has_title { ui.label(attempt.exercise.title, style: bold) }
  for line in code { ui.styled_text([line], wraps: false) }
  if layout.has_gaps { ui.label("") }
  if layout.labels.has(:heading) {
    ui.label(heading(program), style: Style { bold: true, underline: true })
  }

  for row in table_rows(attempt, layout.table_rows) { ui.styled_text(row, wraps: false) }
  if layout.has_gaps { ui.label("") }
  if layout.labels.has(:question) {
    ui.label(question(attempt), style: Style { color: :cyan, bold: true })
  }

  ui.column(height: :fill, () => ui.text(told))
  if layout.labels.has(:keys) { ui.label(keys(attempt), style: dim) }
  if has_save_failed {
    ui.label("NOT SAVED. q shows why", style: Style { color: :red, bold: true })
  }
}

// Returns the line that the student chose. The one that's due is never pointed out.
fn marked_line(attempt: Attempt) -> Place {
  if attempt.reviewed is some(at) { return attempt.sheet.rows[at].typed.place }
  attempt.draft.place() else attempt.sheet.basis.above.place
}

fn listing(program: Program, marked: Place) -> List<Run> {
  var runs = List<Run>()
  for at, line in program.lines {
    if line.follows_else {
      runs.push(Run { text: "   {"  ".repeat(line.depth - 1)}else" })
    }

    is_marked = marked == :line(at + 1)
    runs.push(Run {
      text: "{at + 1}{if is_marked { ">" } else { " " }} {"  ".repeat(line.depth)}{line.text}",
      style: if is_marked { Style { color: :cyan, bold: true } } else { Style {} },
    })
  }

  runs
}

fn heading(program: Program) -> Text {
  "line".pad_start(step_and_line_width)
    + " "
    + program.names.map(name => name.pad_start(value_width) + " ").join("")
}

fn table_rows(attempt: Attempt, room: Int) -> List<List<Run>> {
  sheet = attempt.sheet
  last = sheet.rows.size + if sheet.has_ended() { 0 } else { 1 }
  height = min(room, max(last + 1, filled_out_rows))

  // Step 0 is the start, so a reviewed row's position is the step above it.
  first = min(max(last + 1 - height, 0), attempt.reviewed else last)
  List.filled_by(height, offset => {
    step = first + offset
    if step == 0 { return start_row(sheet.program) }
    if step <= sheet.rows.size {
      return marked_row(step, sheet.rows[step - 1], attempt.reviewed == step - 1)
    }

    if sheet.has_ended() { return [] }
    if step == last { draft_row(step, attempt.draft) } else { empty_row(step, sheet.program) }
  })
}

// `sign` is at most one character, which goes to the right of the text.
type Cell { text: Text, sign: Text = " ", style: Style = Style {} }

fn lay_out(step: Text, line: Cell, values: [Cell]) -> List<Run> {
  number = step.pad_start(step_width)
  var runs: List<Run> = [Run { text: number, style: dim }]
  runs += line.runs(step_and_line_width - number.size)
  for cell in values { runs += cell.runs(value_width) }
  runs
}

fn Cell.runs(self, width: Int) -> List<Run> {
  padding = " ".repeat(max(width - unicode.display_width(@text), 0))
  [Run { text: padding }, Run { text: @text + @sign, style: @style }]
}

fn start_row(program: Program) -> List<Run> {
  lay_out("", Cell { text: Place.start.label() }, program.start_values.map(value => Cell {
    text: "{value}",
  }))
}

fn marked_row(step: Int, row: MarkedRow, is_reviewed: Bool) -> List<Run> {
  values = List.filled_by(
    row.typed.values.size,
    at => marked_cell("{row.typed.values[at]}", row.marks.values[at]),
  )
  lay_out(
    if is_reviewed { ">{step}" } else { "{step}" },
    marked_cell(row.typed.place.label(), row.marks.line),
    values,
  )
}

fn marked_cell(text: Str, mark: Mark) -> Cell {
  (sign, style) = look(mark)
  Cell { text, sign, style }
}

fn draft_row(step: Int, draft: Draft) -> List<Run> {
  line = draft_cell(draft.line_label(), draft.cursor is :line_cell)
  values = List.filled_by(draft.values.size, at => {
    draft_cell(draft.values[at], draft.cursor is :value_cell(_, variable) and variable == at)
  })

  lay_out("{step}", line, values)
}

fn draft_cell(text: Str, has_cursor: Bool) -> Cell {
  // A wide character that's refused after the longest number takes the sign's column too.
  sign = if unicode.display_width(text) > value_width { "" } else if has_cursor { "_" } else { " " }
  if has_cursor {
    return Cell { text: unicode.pad_start(text, 3), sign, style: Style { reverse: true } }
  }

  if text.is_empty() { empty_cell() } else { Cell { text, sign } }
}

fn empty_row(step: Int, program: Program) -> List<Run> {
  lay_out("{step}", empty_cell(), program.names.map(_ => empty_cell()))
}

fn empty_cell() -> Cell { Cell { text: ".", style: dim } }

fn question(attempt: Attempt) -> Text {
  if attempt.reviewed is some(at) { return "Looking back at step {at + 1}" }
  if attempt.sheet.has_ended() { return result(attempt.sheet) }
  :value_cell(_, variable) = attempt.draft.cursor else return "Which line runs next?"
  "What is {attempt.sheet.program.names[variable]} after it?"
}

fn result(sheet: Sheet) -> Text {
  mistakes = sheet.count(:fresh)
  if mistakes == 0 { return "Done, with no mistakes!" }
  "Done: {mistakes.with_noun("mistake", "mistakes")}, {sheet.count(:carried)} carried"
}

// A row's explanation is run together if it would otherwise take more than `room` rows.
fn message(attempt: Attempt, width: Size, room: Int) -> Text {
  if attempt.notice is some(notice) { return notice_text(notice) }
  if attempt.sheet.rows.is_empty() { return introduction }

  at = attempt.reviewed else (attempt.sheet.rows.size - 1)
  told = feedback.on_row(attempt.sheet, at)
  apart = told.paragraphs.join("\n")
  if height_of(apart, width) <= room { apart } else { told.run_together() }
}

fn height_of(text: Str, width: Size) -> Size { tui.wrap([Run { text }], width).size }

fn notice_text(notice: Notice) -> Text {
  match notice {
    :refusal(refusal) => refusal.message
    :hint(words, false) => "Hint: {words}"
    :hint(words, true) => "Hint: {words}\nh again gives the answer."
  }
}

fn keys(attempt: Attempt) -> Text {
  if attempt.reviewed is not none { return "k up  j down  Enter back" }
  if attempt.sheet.has_ended() { return "k look back  q menu" }
  :value_cell(_, variable) = attempt.draft.cursor else return "e end  h hint  k up  q menu"
  if attempt.draft.values[variable].is_empty() {
    return "Enter keeps {attempt.sheet.basis.above.values[variable]}  h hint"
  }

  is_last = variable + 1 == attempt.draft.values.size
  if is_last { "Enter checks the row  h hint" } else { "Enter goes on  h hint" }
}
