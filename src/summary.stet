// The summary for the tutor, in short lines of plain text that can be read on a phone.
import time
import ./exercises
import ./progress { Progress, Report }

// Kenya keeps this time all year.
const east_africa_offset = 3h

pub fn text(student: Str, progress: Progress) -> Text {
  var lines: List<Text> = ["Fill In the Trace", "Student: {student}", ""]
  lines += totals(progress)
  if progress.reports.any(report => not report.slips.is_empty()) {
    lines += ["", "Slips that fit the answers"]
    for (title, count) in slip_counts(progress) { lines.push("  {count} x {title}") }
  }

  for report in reverse progress.reports.sorted_by(each => each.started) {
    lines.push("")
    lines += attempt(report)
  }

  lines.join("\n") + "\n"
}

fn totals(progress: Progress) -> List<Text> {
  finished = exercises.all.count(exercise => progress.best(exercise.title) is not none)
  mastered = exercises.all.count(exercise => {
    progress.reports.any(report => report.exercise == exercise.title and is_flawless(report))
  })

  [
    "Exercises finished: {finished} of {exercises.all.size}",
    "With no mistake or hint: {mastered}",
    "Attempts: {progress.reports.size}",
  ]
}

fn is_flawless(report: Report) -> Bool {
  report.is_finished and report.mistakes.is_empty() and report.hints == 0
}

// The commonest comes first.
fn slip_counts(progress: Progress) -> List<(Text, Int)> {
  var counts = Map<Text, Int>()
  for report in progress.reports {
    for slip in report.slips { counts.increment(slip.title) }
  }

  counts.map((title, count) => (title, count)).sorted_by(((_, count)) => -count)
}

fn attempt(report: Report) -> List<Text> {
  var lines: List<Text> = [
    "{report.exercise}: {if report.is_finished { "finished" } else { "not finished" }}",
    "  {local_time(report.started)}",
    "  Steps: {report.steps} (real run: {report.real_steps})",
    "  Right cells: {report.right}",
    "  Carried forward: {report.carried}",
    "  Hints: {report.hints}",
    "  Fresh mistakes: {report.mistakes.size}",
  ]

  for row in report.mistakes.chunks_by(mistake => mistake.step) {
    step = row[0].step
    for mistake in row {
      lines.push("    Step {step}: {mistake.cell} {mistake.typed}, not {mistake.due}")
    }

    for slip in report.slips {
      if slip.step == step { lines.push("      {slip.title}?") }
    }
  }

  lines
}

fn local_time(moment: Moment) -> Text {
  shifted = moment + east_africa_offset
  clock = time.time_of_day(shifted)
  "{time.date(shifted)} {clock.hour.zero_pad(2)}:{clock.minute.zero_pad(2)} EAT"
}
