// One go at an exercise: the rows that have been marked, and the one that's being typed.
import ./draft { Cursor, Draft, Refusal }
import ./exercises { Exercise }
import ./hints { Hint, Level }
import ./sheet { Sheet }

pub type Input = char(Char) | confirm | erase | back | hint | up | down

// `has_more` is whether asking again would give the cell's answer.
pub type Notice = refusal(Refusal) | hint(words: Text, has_more: Bool)

pub type Attempt {
  pub readonly id: Text,
  pub readonly exercise: Exercise,
  pub readonly started: Moment,
  pub readonly sheet: Sheet,
  pub readonly draft: Draft,
  // The answer to the last key, if it had one.
  pub readonly notice: Notice? = none,
  // The position of the marked row that the student is looking back at.
  pub readonly reviewed: Size? = none,
  // Each hint that has been given, with the position of its row. Seeing it there again adds
  // nothing.
  pub readonly seen_hints: Set<(Size, Text)> = Set(),
  // The cells in this row that have had their first hint.
  nudged: Set<Cursor> = Set(),
}

pub fn Attempt.new(id: Str, exercise: Exercise, started: Moment) -> Attempt {
  claim result.sheet == Sheet.new(exercise.program) and result.seen_hints.is_empty()

  Attempt {
    id,
    exercise,
    started,
    sheet: Sheet.new(exercise.program),
    draft: Draft.new(exercise.program),
  }
}

pub fn Attempt.handle(edit self, input: Input) {
  // The hints that are on record are just those that were shown and not withheld, each under its
  // own row.
  claim every row: Size {
    every words: Text {
      @seen_hints.has((row, words))
        == ((old @seen_hints).has((row, words))
          or (row == @sheet.rows.size
            and @notice is some(:hint(shown, _))
            and shown == words
            and @hint() is not :withheld))
    }
  }

  // No key changes a row that has been marked.
  claim @sheet == old @sheet
    or (@sheet.rows.size == (old @sheet).rows.size + 1
      and @sheet.rows[..@sheet.rows.size - 1] == (old @sheet).rows)

  // A hint is only shown when it's asked for, and is the one for the cursor's cell.
  claim if @notice is some(:hint(shown, _)) {
    input is :hint and (shown == @hint_words(:nudge) or shown == @hint_words(:answer))
  }

  @notice = none
  @apply(input) catch refusal { @notice = :refusal(refusal) }
}

fn Attempt.apply(edit self, input: Input) {
  match input {
    :up => if not @sheet.rows.is_empty() {
      @reviewed = max((@reviewed else @sheet.rows.size) - 1, 0)
    }
    :down => if @reviewed is some(at) {
      @reviewed = if at + 1 < @sheet.rows.size { at + 1 } else { none }
    }
    :char(char) => {
      @reviewed = none
      if not @sheet.has_ended() { @draft.type_char(char) }
    }
    // The draft may be out of sight during a review, so the other keys don't act on it.
    _ if @reviewed is not none or @sheet.has_ended() => @reviewed = none
    :hint => @show_hint()
    :erase => @draft.erase()
    :back => @draft.go_back()
    :confirm => if @draft.confirm(@sheet.basis.above) is some(row) {
      @sheet.add(row)
      @draft = Draft.new(@sheet.program)
      @nudged.clear()
    }
  }
}

fn Attempt.show_hint(edit self) {
  level: Level = if @nudged.add(@draft.cursor) { :nudge } else { :answer }
  words = @hint_words(level)
  if @hint() is not :withheld { @seen_hints.add((@sheet.rows.size, words)) }
  @notice = :hint(words, words != @hint_words(:answer))
}

fn Attempt.hint(self) -> Hint { hints.for_cell(@sheet, @draft.cursor) }

fn Attempt.hint_words(self, level: Level) -> Text {
  @hint().words(level, @sheet.program.names, @sheet.basis.above.values)
}

// This changes whenever a row is marked or a hint is recorded.
pub fn Attempt.version(self) -> Int { @sheet.rows.size + @seen_hints.size }
