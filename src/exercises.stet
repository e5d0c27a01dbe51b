// The built-in exercises, which are read from exercises/ when the program is built. Each file has a
// title and then the code.
import ./parse
import ./program { Program }
import ./progress { Identity, Origin, Progress }
import ./real_run

// `steps` is the number of lines that the real run takes. Only a set's exercise has an `origin`.
pub data Exercise { title: Text, program: Program, steps: Size, origin: Origin? = none }

// A line of the menu. `turns` has its exercise from each start, in order.
pub data Entry { identity: Identity, turns: List<Exercise> }

// Recorded attempts take the starts in turn, going round.
pub fn Entry.next_turn(self, progress: Progress) -> Exercise {
  @turns[progress.reports.count(report => report.is_at(@identity)) % @turns.size]
}

const files = embed "../exercises/"

pub const entries: List<Entry> = files.map(((_, contents)) => read(contents))

fn read(contents: [u8]) -> Entry {
  text = contents.utf8() else panic("an exercise isn't UTF-8")
  (title, some(code)) = text.cut('\n') else panic("an exercise has no code")
  program = parse.program(code) catch e { panic("{title}: {e.reason}") }
  steps = real_run.count_steps(program) catch stall { panic("{title}: {stall.reason()}") }
  Entry { identity: Identity { title }, turns: [Exercise { title, program, steps }] }
}
