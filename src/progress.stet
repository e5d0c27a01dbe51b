// What's kept about a student's attempts. It holds words and not positions, so that it still reads
// correctly once the exercises have changed.
import json { Json }
import ./program { Place }

// What a mistake calls the line's cell. No variable may have this name.
const line_cell = "line"

// `cell` is `line_cell`, or a variable's name. `due` is what follows from the student's row above.
pub data Mistake { step: Size, cell: Text, typed: Text, due: Text }

pub fn Mistake.in_line(step: Size, typed: Place, due: Place) -> Mistake {
  claim if typed is :end { result.is_early_end() }

  Mistake { step, cell: line_cell, typed: typed.label(), due: due.label() }
}

// Whether `e` was typed where it was a fresh mistake.
fn Mistake.is_early_end(self) -> Bool { @cell == line_cell and @typed == Place.end.label() }

pub data NamedSlip { step: Size, title: Text }

// All that makes a set's exercise the one that it is, apart from its title. Each line of `code` has
// its indent.
pub data Definition { set: Text, starts: List<Text>, code: List<Text> }

// Two exercises are the same one just if these are equal. A built-in one has no definition.
pub data Identity { title: Text, definition: Definition? = none }

// Which of a set's exercises is traced, and from which of its starts.
pub data Origin { definition: Definition, start: Text }

pub data Report {
  id: Text,
  exercise: Text,
  // This is none for a built-in exercise.
  origin: Origin? = none,
  started: Moment,
  // Whether `e` was typed, even too soon. `outcome` says whether that finished the exercise.
  has_ended: Bool,
  // The number of lines that the student ran, and that the real run takes.
  steps: Size,
  real_steps: Size,
  right: Size,
  carried: Size,
  hints: Size,
  mistakes: List<Mistake>,
  slips: List<NamedSlip>,
}

// The saved files have this field under its first name.
pub Report is Json { has_ended as "is_finished" }

pub fn Report.is_at(self, exercise: Identity) -> Bool {
  claim result == (Identity { title: @exercise, definition: @origin?.definition } == exercise)

  @exercise == exercise.title and @origin?.definition == exercise.definition
}

pub table Outcome | label: Str {
  not_finished    | "not finished"
  ended_early     | "ended early"
  finished        | "finished"
}

// An early end is read from the mistakes, which every saved report has.
pub fn Report.outcome(self) -> Outcome {
  if not @has_ended { return :not_finished }
  if @mistakes.any(mistake => mistake.is_early_end()) { :ended_early } else { :finished }
}

pub data Progress {
  reports: List<Report> = [],
  // Each set's exercises as it was last opened, by its name, in the order first opened.
  sets: Map<Text, List<Identity>> = Map(),
}

pub Progress is Json { is_saved = true }

// The set that a run opened. `is_saved` is whether that run has saved this before.
pub data Opening { set: Text, exercises: List<Identity>, is_saved: Bool = false }

// An opening that has been saved mustn't undo another copy's later one. So it's only put back if
// the set has gone, as when the files are removed.
pub fn Progress.record(edit self, opening: Opening) {
  claim @reports == old @reports
  claim every other: Text {
    other == opening.set or @sets.get(other) == (old @sets).get(other)
  }

  claim if opening.is_saved and (old @sets).has(opening.set) {
    @sets == old @sets
  } else {
    @sets.get(opening.set) == opening.exercises
  }

  // The sets stay in the order first opened.
  claim @sets.keys()
    == if (old @sets).has(opening.set) {
      (old @sets).keys()
    } else {
      (old @sets).keys() + [opening.set]
    }

  if not opening.is_saved or not @sets.has(opening.set) { @sets[opening.set] = opening.exercises }
}

// Adds an attempt's report, or brings it up to date.
pub fn Progress.put(edit self, take report: Report) {
  claim @reports.has(old report)

  // Every other attempt stays as it was, and where it was.
  claim every at, earlier in old @reports {
    at < @reports.size and (earlier.id == old report.id or @reports[at] == earlier)
  }

  // An attempt that's saved again isn't listed again.
  claim @reports.size
    == (old @reports).size
      + if (old @reports).any(each => each.id == old report.id) { 0 } else { 1 }

  if @reports.find_where(each => each.id == report.id) is some(at) {
    @reports[at] = report
  } else {
    @reports.push(report)
  }
}

// Returns the fewest mistakes in any finished attempt at an exercise.
pub fn Progress.best(self, exercise: Identity) -> Size? {
  claim if result is some(fewest) {
    any report in @reports {
      report.is_at(exercise) and report.outcome() is :finished and report.mistakes.size == fewest
    }
  }

  claim every report in @reports {
    if report.is_at(exercise) and report.outcome() is :finished {
      result is some(fewest) and fewest <= report.mistakes.size
    }
  }

  finished = @reports.filter(report => report.is_at(exercise) and report.outcome() is :finished)
  finished.map(report => report.mistakes.size).min()
}
