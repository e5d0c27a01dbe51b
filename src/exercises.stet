// The exercises, which are read from exercises/ when the program is built. Each file has a title
// and then the code.
import ./parse
import ./program { Program }
import ./real_run

// `steps` is the number of lines that the real run takes.
pub data Exercise { title: Text, program: Program, steps: Size }

// A line of the menu. `turns` has its exercise from each start, in order.
pub data Entry { turns: List<Exercise> }

const files = embed "../exercises/"

pub const all: List<Exercise> = files.map(((_, contents)) => read(contents))

fn read(contents: [u8]) -> Exercise {
  text = contents.utf8() else panic("an exercise isn't UTF-8")
  (title, some(code)) = text.cut('\n') else panic("an exercise has no code")
  program = parse.program(code) catch e { panic("{title}: {e.reason}") }
  steps = real_run.count_steps(program) catch stall { panic("{title}: {stall.reason()}") }
  Exercise { title, program, steps }
}
