// Why a plan's forecasts come true.
part of plan

spec fn forecast_number(forecasts: Map<Text, Forecast>, name: Str) -> F64? {
  if forecasts.get(name) is some(:value(value)) { value } else { none }
}

spec fn forecasts_hold(book: Notebook, steps: [Text], forecasts: Map<Text, Forecast>) -> Bool {
  every name, forecast in forecasts {
    if forecast is :value(value) { identical(number_after(book, steps, name), some(value)) }
  }
}

proof fn one_more_step(
  book: Notebook,
  steps: [Text],
  forecasts: Map<Text, Forecast>,
  figure: Pending,
  value: F64,
) {
  require is_workable(book, steps) and forecasts_hold(book, steps, forecasts)
  require identical(book.formula_of(figure.name), some(figure.formula))
  require every operand in figure.formula.figures() {
    forecast_number(forecasts, operand) is not none
  }

  require identical(
    figure.formula.value_with(
      figure.formula.figures().map(operand => forecast_number(forecasts, operand) else 0.0)
    ),
    some(value),
  )
  claim identical(number_after(book, steps + [figure.name], figure.name), some(value))
  claim every name: Text {
    if name != figure.name {
      identical(number_after(book, steps + [figure.name], name), number_after(book, steps, name))
    }
  }

  claim is_workable(book, steps + [figure.name])

  operands = figure.formula.figures()
  prove (steps + [figure.name])[..steps.size] == steps
  prove every operand in operands {
    identical(forecast_number(forecasts, operand), number_after(book, steps, operand))
  }

  prove identical(
    operands.map(operand => forecast_number(forecasts, operand) else 0.0),
    operands.map(operand => number_after(book, steps, operand) else 0.0),
  )
  prove every at in 0..steps.size { (steps + [figure.name])[..at + 1] == steps[..at + 1] }
}
