// The summary for the tutor, in short lines of plain text that can be read on a phone.
import time
import ./exercises
import ./progress { Progress, Report }

// Kenya keeps this time all year.
const east_africa_offset = 3h

pub fn text(student: Str, progress: Progress) -> Text {
  all_lines(student, progress).join("\n") + "\n"
}

fn all_lines(student: Str, progress: Progress) -> List<Text> {
  // Every attempt is there, with its lines together.
  claim every report in progress.reports { has_run(result, attempt(progress, report)) }

  var lines: List<Text> = ["Fill In the Trace", "Student: {student}", ""]
  lines += totals(progress) + set_totals(progress)
  if progress.reports.any(report => not report.slips.is_empty()) {
    lines += ["", "Slips that fit the answers"]
    for (title, count) in slip_counts(progress) { lines.push("  {count} x {title}") }
  }

  in_order = progress.reports.sorted_by(each => each.started)
  for at, report in reverse in_order {
    invariant every listed in in_order[at..] { has_run(lines, attempt(progress, listed)) }

    spec before = lines
    added = [""] + attempt(progress, report)
    lines += added
    proof ends_with_run(before, attempt(progress, report))
  }

  lines
}

spec fn has_run(lines: [Text], run: [Text]) -> Bool {
  any at in 0..=lines.size - run.size { lines[at..at + run.size] == run }
}

proof fn ends_with_run(lines: [Text], run: [Text]) { claim has_run(lines + ([""] + run), run) }

fn totals(progress: Progress) -> List<Text> {
  finished = exercises.entries.count(entry => progress.best(entry.identity) is not none)
  mastered = exercises.entries.count(entry => {
    progress.reports.any(report => report.is_at(entry.identity) and is_flawless(report))
  })

  [
    "Exercises finished: {finished} of {exercises.entries.size}",
    "With no mistake or hint: {mastered}",
    "Attempts: {progress.reports.size}",
  ]
}

fn set_totals(progress: Progress) -> List<Text> {
  progress.sets.map((name, listed) => {
    finished = listed.count(exercise => progress.best(exercise) is not none)
    "{name}: {finished} of {listed.size} finished"
  })
}

fn is_flawless(report: Report) -> Bool {
  report.outcome() is :finished and report.mistakes.is_empty() and report.hints == 0
}

// The commonest comes first.
fn slip_counts(progress: Progress) -> List<(Text, Int)> {
  var counts = Map<Text, Int>()
  for report in progress.reports {
    for slip in report.slips { counts.increment(slip.title) }
  }

  counts.map((title, count) => (title, count)).sorted_by(((_, count)) => -count)
}

fn attempt(progress: Progress, report: Report) -> List<Text> {
  // Each number is under its own name.
  claim result.has("{report.exercise}: {report.outcome().label}")
    and result.has("  Steps: {report.steps} (real run: {report.real_steps})")
    and result.has("  Right cells: {report.right}")
    and result.has("  Carried forward: {report.carried}")
    and result.has("  Hints: {report.hints}")
    and result.has("  Fresh mistakes: {report.mistakes.size}")

  // A set's attempt has its set and its start, and says if the set has lost its exercise.
  claim if report.origin is some(origin) {
    result.has("  Set: {origin.definition.set}")
      and result.has("  Start: {origin.start}")
      and (result.has("  Since changed or removed")
        or (progress.sets.get(origin.definition.set) is some(listed)
          and listed.any(exercise => report.is_at(exercise))))
  }

  // No mistake is left out, and nor is a slip that explains one.
  claim every mistake in report.mistakes {
    result.has("    Step {mistake.step}: {mistake.cell} {mistake.typed}, not {mistake.due}")
  }

  claim every slip in report.slips {
    if report.mistakes.any(mistake => mistake.step == slip.step) {
      result.has("      {slip.title}?")
    }
  }

  var lines: List<Text> = [
    "{report.exercise}: {report.outcome().label}",
    "  {local_time(report.started)}",
  ]

  lines += origin_lines(progress, report)
  lines += [
    "  Steps: {report.steps} (real run: {report.real_steps})",
    "  Right cells: {report.right}",
    "  Carried forward: {report.carried}",
    "  Hints: {report.hints}",
    "  Fresh mistakes: {report.mistakes.size}",
  ]

  for at, mistake in report.mistakes {
    invariant every slip in report.slips {
      if report.mistakes[..at].any(listed => listed.step == slip.step) {
        lines.has("      {slip.title}?") or report.mistakes.get(at)?.step == slip.step
      }
    }

    lines.push("    Step {mistake.step}: {mistake.cell} {mistake.typed}, not {mistake.due}")

    // A row's slips come after the last of its mistakes.
    if report.mistakes.get(at + 1)?.step == mistake.step { continue }
    for slip in report.slips {
      if slip.step == mistake.step { lines.push("      {slip.title}?") }
    }
  }

  lines
}

fn origin_lines(progress: Progress, report: Report) -> List<Text> {
  origin = report.origin else return []
  var lines: List<Text> = ["  Set: {origin.definition.set}", "  Start: {origin.start}"]
  is_listed = progress.sets.get(origin.definition.set) is some(listed)
    and listed.any(exercise => report.is_at(exercise))
  if not is_listed { lines.push("  Since changed or removed") }
  lines
}

fn local_time(moment: Moment) -> Text {
  shifted = moment + east_africa_offset
  clock = time.time_of_day(shifted)
  "{time.date(shifted)} {clock.hour.zero_pad(2)}:{clock.minute.zero_pad(2)} EAT"
}
