// Which figures need recalculating, in what order, and what stands in the way of the rest.
import graph { Graph }
import ./formula { Formula }
import ./notebook { Notebook, Obstacle }

// A figure that needs recalculating, but has to wait for an engineer to deal with the obstacle.
pub data Blocked { name: Text, obstacle: Obstacle }

// In each list of figures, one comes after those that it uses, unless they use each other.
pub data Plan {
  disputed: List<Text> = [],  // sorted. These need a decision, and not a calculation
  ready: List<Text> = [],
  blocked: List<Blocked> = [],
}

// What a figure will be once the plan has been followed.
type Forecast = value(F64) | blocked(Obstacle)

// A figure whose formula is undisputed, and has no current result.
type Pending { name: Text, formula: Formula }

fn current_result(book: Notebook, name: Str) -> F64? {
  latest = try book.latest_result(name)
  if book.lineage.is_current(latest) { book.pages[latest].version.value() } else { none }
}

// Has an edge from each pending figure to the pending figures that it uses.
fn dependencies(pending: [Pending]) -> Graph {
  var positions = Map<Text, Int>()
  for at, figure in pending { positions[figure.name] = at }

  Graph.of_lists(
    pending.map(figure => figure.formula.operands().filter_map(name => positions.get(name)))
  )
}

// Tries the formula on the numbers that its operands will have, so that the plan never lists a
// recalculation that would fail.
fn Pending.rehearse(self, forecasts: Map<Text, Forecast>) -> Forecast {
  var numbers = List<F64>()
  for operand in @formula.operands() {
    match forecasts.get(operand) {
      some(:value(value)) => numbers.push(value)
      some(:blocked(obstacle)) => return :blocked(obstacle)
      none => return :blocked(Obstacle { name: operand, problem: :undefined })
    }
  }

  value = @formula.value_with(numbers)
    else return :blocked(Obstacle { name: @name, problem: :not_finite })

  :value(value)
}

pub fn of(book: Notebook) -> Plan {
  var plan = Plan {}, forecasts = Map<Text, Forecast>(), pending = List<Pending>()
  for name in book.names() {
    [accepted] = book.heads(name) else {
      plan.disputed.push(name)
      forecasts[name] = :blocked(Obstacle { name, problem: :disputed })
      continue
    }

    match book.definition_at(accepted) {
      :input(value) => forecasts[name] = :value(value)
      :formula(_) if current_result(book, name) is some(value) => forecasts[name] = :value(value)
      :formula(formula) => pending.push(Pending { name, formula })
    }
  }

  // Two laptops can each add half of a circle, so circles can't be refused as they're entered.
  uses = dependencies(pending)
  components = uses.strongly_connected_components()
  for at in components.order {
    name = pending[at].name
    forecast: Forecast = if uses.is_on_cycle(components, at) {
      :blocked(Obstacle { name, problem: :circular })
    } else {
      pending[at].rehearse(forecasts)
    }

    match forecast {
      :value(_) => plan.ready.push(name)
      :blocked(obstacle) => plan.blocked.push(Blocked { name, obstacle })
    }

    forecasts[name] = forecast
  }

  plan
}
