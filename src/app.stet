// The state of the interface. This module knows nothing about the screen.
import ./attempt { Attempt, Input }
import ./exercises { Entry }
import ./progress { Opening, Progress }
import ./reporting { report_on }
import ./sets { TutorSet }

pub data App {
  // Tells this run's attempts from those of every other run.
  run_id: Text,
  // If there's a set, its exercises take the place of the built-in ones.
  set: TutorSet?,
  // This goes with every save.
  opening: Opening?,
  progress: Progress,
  // The reports that have changed since the last save, or none if no save is due. One is due at the
  // start, to record the set, to mend a summary that's out of date and to warn early if saving
  // doesn't work.
  unsaved: Progress? = Progress {},
  save_problem: Text? = none,
  attempt_count: Int = 0,
  // A position in `entries()`.
  selected: Size = 0,
  is_open: Bool = false,
  // The latest attempt at each exercise that has been opened.
  attempts: Map<Size, Attempt> = Map(),
}

pub fn App.new(run_id: Str, take progress: Progress, set: TutorSet? = none) -> App {
  // Opening a set, or none, keeps every attempt.
  claim result.progress.reports == (old progress).reports

  opening = set?.opening()
  if opening is some(opened) { progress.record(opened) }
  App { run_id, set, opening, progress }
}

pub fn App.entries(self) -> [Entry] {
  if @set is some(set) { set.entries } else { exercises.entries }
}

// Goes on with an attempt that hasn't ended, so that leaving by accident loses nothing.
pub fn App.open(edit self, exercise: Size, now: Moment) {
  require exercise < @entries().size

  // An attempt that's picked up keeps its start. A new one takes the next after those on record.
  claim if (old @attempts).get(exercise) is some(latest) and not latest.sheet.has_ended() {
    @current().exercise == latest.exercise
  } else {
    @current().exercise == @entries()[exercise].next_turn(@progress)
  }

  is_resumed = @attempts.get(exercise) is some(latest) and not latest.sheet.has_ended()
  if not is_resumed {
    @attempt_count += 1
    turn = @entries()[exercise].next_turn(@progress)
    @attempts[exercise] = Attempt.new("{@run_id}-{@attempt_count}", turn, now)
  }

  @selected = exercise
  @is_open = true
}

pub fn App.close(edit self) { @is_open = false }

pub fn App.current(self) -> edit Attempt {
  @attempts.get(@selected) else panic("an open exercise has an attempt")
}

// An attempt isn't reported until a row has been marked or a hint has been shown.
pub fn App.handle(edit self, input: Input) {
  // A report that has changed is on record, and is due to be saved.
  claim if report_on(@current()) != report_on((old self).current()) {
    @progress.reports.has(report_on(@current()))
      and @unsaved is some(due)
      and due.reports.has(report_on(@current()))
  }

  // No other attempt's report is dropped before it's saved.
  claim if old @unsaved is some(earlier) {
    @unsaved is some(due)
      and every report in earlier.reports { report.id == @current().id or due.reports.has(report) }
  }

  before = @current().version()
  @current().handle(input)
  if @current().version() == before { return }

  report = report_on(@current())
  var unsaved = @unsaved.take() else Progress {}
  unsaved.put(report)
  @unsaved = unsaved
  @progress.put(report)
}

pub fn App.mark_saved(edit self) {
  @unsaved = none
  @save_problem = none
  if edit @opening is some(opening) { opening.is_saved = true }
}
