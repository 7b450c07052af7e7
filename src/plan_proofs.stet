// Why a plan's forecasts come true.
part of plan

spec fn forecast_number(forecasts: Map<Text, Forecast>, name: Str) -> F64? {
  if forecasts.get(name) is some(:value(value)) { value } else { none }
}

spec fn forecasts_hold(book: Notebook, steps: [Text], forecasts: Map<Text, Forecast>) -> Bool {
  every name, forecast in forecasts {
    if forecast is :value(value) { identical(number_after(book, steps, name), some(value)) }
  }
}

spec fn is_pending(book: Notebook, figure: Pending) -> Bool {
  book.current_number(figure.name) is none and match figure.method {
    :calculate(formula) => identical(book.formula_of(figure.name), some(formula))
    :record(sources) => book.sources_of(figure.name) == sources and book.is_undisputed(figure.name)
  }
}

proof fn one_more_step(
  book: Notebook,
  steps: [Text],
  forecasts: Map<Text, Forecast>,
  name: Text,
  formula: Formula,
  value: F64,
) {
  require is_workable(book, steps) and forecasts_hold(book, steps, forecasts)
  require identical(book.formula_of(name), some(formula))
  require identical(
    formula.value_if_known(formula.figures().map(operand => forecast_number(forecasts, operand))),
    some(value),
  )

  claim identical(number_after(book, steps + [name], name), some(value))
  claim every other: Text {
    if other != name {
      identical(number_after(book, steps + [name], other), number_after(book, steps, other))
    }
  }

  claim is_workable(book, steps + [name])

  operands = formula.figures()

  prove identical(
    operands.map(operand => forecast_number(forecasts, operand)),
    operands.map(operand => number_after(book, steps, operand)),
  )
  prove every at in 0..steps.size { (steps + [name])[..at + 1] == steps[..at + 1] }
}

// Whether `now` is what `book` should come to after these recalculations.
pub spec fn is_reached(book: Notebook, steps: [Text], now: Notebook) -> Bool {
  every name: Text {
    identical(now.formula_of(name), book.formula_of(name))
      and identical(now.current_number(name), number_after(book, steps, name))
  }
}

pub proof fn next_step_gives_planned_number(
  book: Notebook,
  steps: [Text],
  at: Size,
  now: Notebook,
) {
  require at < steps.size and is_reached(book, steps[..at], now)
  claim identical(
    now.recalculated_number(steps[at]),
    number_after(book, steps[..at + 1], steps[at]),
  )

  if book.formula_of(steps[at]) is some(formula) {
    prove identical(
      formula.figures().map(operand => now.current_number(operand)),
      formula.figures().map(operand => number_after(book, steps[..at], operand)),
    )
  }
}

pub proof fn stays_current(book: Notebook, steps: [Text], name: Str) {
  require is_workable(book, steps) and steps.has(name)
  claim number_after(book, steps, name) is not none
  decreases steps.size

  if name != steps[steps.size - 1] { stays_current(book, steps[..steps.size - 1], name) }
}
