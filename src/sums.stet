// Writes a sum out for a student, in a hint or in a row's feedback.
import ./program { Expression, Operand, Value }

// Writes a sum with numbers in place of its names, and then its answer.
pub fn worked_out(expression: Expression, values: [Value], answer: Value) -> Text {
  claim result.ends_with(" is {answer}.")

  "{with_numbers(expression, values)} is {answer}."
}

pub fn with_numbers(expression: Expression, values: [Value]) -> Text {
  written(expression, operand => {
    value = operand.value(values)
    if value < 0 { "({value})" } else { "{value}" }
  })
}

pub fn with_names(expression: Expression, names: [Text]) -> Text {
  written(expression, operand => match operand {
    :number(value) => "{value}"
    :variable(variable) => names[variable]
  })
}

fn written(expression: Expression, word: fn(Operand) -> Text) -> Text {
  var text = word(expression.first)
  for (operator, operand) in expression.rest { text.add(" {operator.symbol} {word(operand)}") }
  text
}
