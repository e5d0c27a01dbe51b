import ./helpers { programs, real_trace, titles }
import ./line_slips { LineSlip }
import ./program { Row, Value }
import ./value_slips { ValueSlip }

// These were worked out by hand.
const outcomes: List<(Text, Size, List<Value>)> = [
  ("Copy a value", 3, [13, 5]),
  ("A broken swap", 3, [18, 9]),
  ("A real swap", 3, [9, 4, 4]),
  ("Buying mangoes", 4, [4, 90, 130]),
  ("Boxes of eggs", 4, [5, 6, 5]),
  ("Airtime bonus", 4, [115, 15]),
  ("Matatu fare", 4, [7, 80, 40]),
  ("Countdown", 8, [0, 1]),
  ("Adding up", 11, [3, 60]),
  ("The water tank", 3, [55, 0]),
  ("Chama savings", 10, [800, 3]),
  ("Sum of digits", 13, [0, 2, 11]),
  ("Odd and even", 13, [0, -2]),
  ("A loop in a loop", 18, [2, 2, 5]),
]

test "each exercise takes the right number of steps to the right values" {
  turns = entries.flat_map(entry => entry.turns)
  found =
    turns.map(turn => (turn.title, turn.steps, real_trace(turn.program)[turn.steps - 1].values))
  expect found == outcomes
}

test "no two exercises have the same title" { expect Set.of(titles).size == entries.size }

test "one digit names any line" { expect programs.all(traced => traced.lines.size <= 9) }

test "every slip can be made somewhere, and is named there" {
  var line_slips_met = Set<LineSlip>(), value_slips_met = Set<ValueSlip>()
  for traced in programs {
    real = [traced.start_row()] + real_trace(traced)
    for at in 1..real.size {
      (earlier, above, due) = (real[max(at - 2, 0)], real[at - 1], real[at])
      for slip in LineSlip.all {
        place = slip.apply(traced, above) else continue
        if place != due.place and line_slips.explain(traced, above, place) == slip {
          line_slips_met.add(slip)
        }
      }

      :line(line) = due.place else continue
      for slip in ValueSlip.all {
        typed = Row {
          place: due.place,
          values: slip.apply(traced, earlier, above, line) else continue,
        }

        if typed != due and value_slips.explain(traced, earlier, above, typed) == slip {
          value_slips_met.add(slip)
        }
      }
    }
  }

  expect line_slips_met == Set.of(LineSlip.all) and value_slips_met == Set.of(ValueSlip.all)
}
