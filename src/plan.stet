// Which figures need recalculating, in what order, which need a record, and what stands in the way
// of the rest.
part plan_proofs

import graph { Graph }
import ./formula { Formula }
import ./lineage
import ./notebook { Notebook, Obstacle }

// A figure that needs recalculating, but has to wait for an engineer to deal with the obstacle.
pub data Blocked { name: Text, obstacle: Obstacle }

// An external figure that needs a record, and the figures to find it from.
pub data Request { name: Text, sources: List<Text> }

// In `ready` and `blocked`, a figure comes after those that it uses, unless they use each other.
pub data Plan {
  disputed: List<Text> = [],  // sorted. These need a decision, and not a calculation
  ready: List<Text> = [],
  to_record: List<Request> = [],  // sorted by name
  blocked: List<Blocked> = [],
}

// The current number that a figure should have after these recalculations. It's none if it should
// have none, as when its own turn came before one of its operands had a current number.
pub spec fn number_after(book: Notebook, steps: [Text], name: Str) -> F64? {
  last = steps.last() else return book.current_number(name)
  earlier = steps[..steps.size - 1]
  if name != last { return number_after(book, earlier, name) }

  formula = try book.formula_of(name)
  formula.value_if_known(formula.figures().map(operand => number_after(book, earlier, operand)))
}

// Whether each figure's operands are current when its turn comes, and give a finite number.
pub spec fn is_workable(book: Notebook, steps: [Text]) -> Bool {
  every at, name in steps { number_after(book, steps[..at + 1], name) is not none }
}

// Whether this is an undisputed external figure with no current record, and each of its sources has
// a current number after these recalculations.
pub spec fn is_worth_testing(book: Notebook, steps: [Text], request: Request) -> Bool {
  book.sources_of(request.name) == request.sources
    and book.is_undisputed(request.name)
    and book.current_number(request.name) is none
    and every source in request.sources { number_after(book, steps, source) is not none }
}

// What a figure will be once the plan has been followed.
type Forecast = value(F64) | blocked(Obstacle)

type Method = calculate(Formula) | record(sources: List<Text>)

// A figure whose formula is undisputed, and has no current result.
type Pending { name: Text, method: Method }

fn Pending.operands(self) -> List<Text> {
  match @method {
    :calculate(formula) => formula.operands()
    :record(sources) => sources
  }
}

fn current_result(book: Notebook, name: Str) -> F64? {
  proved require book.has_formula(name) and not book.has_disputed_records(name)
  claim identical(result, book.current_number(name))

  latest = try book.latest_result(name)
  proof notebook.current_number_is(book, latest, name)
  if book.lineage.is_current(latest) { book.pages[latest].version.value() } else { none }
}

// Has an edge from each pending figure to the pending figures that it uses.
fn dependencies(pending: [Pending]) -> Graph {
  var positions = Map<Text, Int>()
  for at, figure in pending { positions[figure.name] = at }

  Graph.of_lists(pending.map(figure => figure.operands().filter_map(name => positions.get(name))))
}

// The numbers that these figures will have. It fails with what blocks the first that will have
// none.
fn numbers_for(operands: [Text], forecasts: Map<Text, Forecast>) -> List<F64> {
  claim if succeeds {
    (every operand in operands { forecast_number(forecasts, operand) is not none })
      and identical(result, operands.map(operand => forecast_number(forecasts, operand) else 0.0))
  }

  var numbers = List<F64>()
  for operand in operands {
    match forecasts.get(operand) {
      some(:value(value)) => numbers.push(value)
      some(:blocked(obstacle)) => fail obstacle
      none => fail Obstacle { name: operand, problem: :undefined }
    }
  }

  numbers
}

// What can be done for a pending figure when its turn comes.
type Outlook = calculable(F64) | recordable(sources: List<Text>) | blocked(Obstacle)

// Tries the formula on the numbers that its operands will have, so that the plan never lists a
// recalculation that would fail, nor asks for a test on figures that are about to change.
fn Pending.rehearse(self, forecasts: Map<Text, Forecast>) -> Outlook {
  claim if result is :calculable(value) {
    @method is :calculate(formula)
      and identical(
        formula.value_if_known(
          formula.figures().map(operand => forecast_number(forecasts, operand))
        ),
        some(value),
      )
  }

  claim if result is :recordable(sources) {
    @method == :record(sources)
      and every source in sources { forecast_number(forecasts, source) is not none }
  }

  operands = @operands()
  numbers = numbers_for(operands, forecasts) catch obstacle { return :blocked(obstacle) }
  :calculate(formula) = @method else return :recordable(operands)

  value =
    formula.value_with(numbers) else return :blocked(Obstacle { name: @name, problem: :not_finite })

  :calculable(value)
}

pub fn of(book: Notebook) -> Plan {
  claim is_workable(book, result.ready)

  // Nothing is listed that's current already.
  claim every name in result.ready { book.current_number(name) is none }

  // Nobody is asked to test what has a current record, or on figures that are about to change.
  claim every request in result.to_record { is_worth_testing(book, result.ready, request) }

  // Every figure with two definitions in play, or with disputed records on current versions, is
  // listed as disputed. No other is, nor any name that the notebook doesn't have.
  claim every name in result.disputed {
    (any page in book.pages { page.version.name == name }) and not book.is_undisputed(name)
  }

  claim every page in book.pages {
    result.disputed.has(page.version.name) or book.is_undisputed(page.version.name)
  }

  var plan = Plan {}, forecasts = Map<Text, Forecast>(), pending = List<Pending>()
  names = book.names()
  for index, name in names {
    invariant every done in names[..index] { plan.disputed.has(done) or book.is_undisputed(done) }

    invariant plan.ready.size == 0
      and plan.to_record.size == 0
      and forecasts_hold(book, [], forecasts)
    invariant every figure in pending { is_pending(book, figure) }

    accepted = book.undisputed(name) else {
      plan.disputed.push(name)
      forecasts[name] = :blocked(Obstacle { name, problem: :disputed })
      continue
    }

    proof notebook.formula_is(book, accepted, name)
    proof notebook.sources_are(book, accepted, name)
    proof if book.definition_at(accepted) is :input(_) {
      lineage.rests_through_uses(book.lineage, accepted)
      notebook.current_number_is(book, accepted, name)
    }

    match book.definition_at(accepted) {
      :input(value) => forecasts[name] = :value(value)
      :formula(_) | :external(_) if current_result(book, name) is some(value) => {
        forecasts[name] = :value(value)
      }
      :formula(formula) => pending.push(Pending { name, method: :calculate(formula) })
      :external(sources) => pending.push(Pending { name, method: :record(sources) })
    }
  }

  // Two laptops can each add half of a circle, so circles can't be refused as they're entered.
  uses = dependencies(pending)
  components = uses.strongly_connected_components()
  for at in components.order {
    invariant is_workable(book, plan.ready) and forecasts_hold(book, plan.ready, forecasts)
    invariant every request in plan.to_record { is_worth_testing(book, plan.ready, request) }

    name = pending[at].name
    outlook: Outlook = if uses.is_on_cycle(components, at) {
      :blocked(Obstacle { name, problem: :circular })
    } else {
      pending[at].rehearse(forecasts)
    }

    proof if outlook is :calculable(value) and pending[at].method is :calculate(formula) {
      one_more_step(book, plan.ready, forecasts, name, formula, value)
    }

    match outlook {
      :calculable(value) => {
        plan.ready.push(name)
        forecasts[name] = :value(value)
      }
      :recordable(sources) => {
        plan.to_record.push(Request { name, sources })
        forecasts[name] = :blocked(Obstacle { name, problem: :needs_record })
      }
      :blocked(obstacle) => {
        plan.blocked.push(Blocked { name, obstacle })
        forecasts[name] = :blocked(obstacle)
      }
    }
  }

  plan.to_record.sort_by(request => request.name[..])
  plan
}
