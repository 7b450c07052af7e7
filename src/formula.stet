// The arithmetic that engineers write, such as `0.5 * density * speed^2`.
//
// A formula is kept as steps for a stack machine, so two spellings that differ only in spaces or
// needless parentheses are the same formula.
import bytes { Bytes }
import math
import scan
import unicode

// Operators of a higher precedence bind more tightly.
pub table Operator | symbol: Str | precedence: Int {
  add              | "+"         | 1
  subtract         | "-"         | 1
  multiply         | "*"         | 2
  divide           | "/"         | 2
  power            | "^"         | 4
}

const negation_precedence = 3
const operand_precedence = 5

table Function | arity: Size {
  sqrt         | 1
  cbrt         | 1
  abs          | 1
  exp          | 1
  ln           | 1
  log10        | 1
  sin          | 1
  cos          | 1
  tan          | 1
  min          | 2
  max          | 2
}

type Step = number(F64) | pi | figure(Text) | negate | apply(Operator) | call(Function)

// The steps are in postfix order. Only `parse` makes them, so each finds its operands on the stack.
pub type Formula { steps: List<Step> }

pub Formula is Bytes

// Part of a formula had no finite value, as after a division by zero.
pub data NotFinite {}

// Reads a name, such as `shaft_load` or `선속`. It's empty if none comes next.
pub fn eat_name(edit input: scan.Scanner) -> Text {
  _ = input.skip_to_token()
  if input.peek() is some(first) and first.is_digit() { return "" }

  // Some systems write Hangul as separate letters, and others as whole syllables.
  unicode.nfc(input.eat_chars_while(c => c == '_' or c.is_digit() or unicode.is_letter(c)))
}

// Whether a formula would read this name as something other than a figure.
pub fn is_reserved(name: Str) -> Bool { name == "pi" }

const digits = ascii_set("0123456789")
const digits_and_point = ascii_set("0123456789.")

fn parse_number(edit input: scan.Scanner) -> F64 {
  start = input.offset()
  input.skip_while(digits_and_point)
  if input.eat("e") or input.eat("E") {
    _ = input.eat("+") or input.eat("-")
    input.skip_while(digits)
  }

  input.text_since(start).to_float()
    else fail input.error_at(start, "this number is malformed or too large")
}

fn parse_operand(edit input: scan.Scanner, edit steps: List<Step>) {
  if input.eat_token("-") {
    parse_expression(edit input, edit steps, negation_precedence)
    steps.push(:negate)
  } else if input.eat_token("(") {
    parse_expression(edit input, edit steps, 0)
    input.expect_token(")")
  } else if input.peek_byte() is some(byte) and digits_and_point.has(byte) {
    steps.push(:number(parse_number(edit input)))
  } else {
    parse_name_or_call(edit input, edit steps)
  }
}

fn parse_name_or_call(edit input: scan.Scanner, edit steps: List<Step>) {
  start = input.offset()
  name = eat_name(edit input)
  if name.is_empty() { fail input.error("expected a number, a name or `(`") }
  if not input.eat_token("(") {
    steps.push(if name == "pi" { :pi } else { :figure(name) })
    return
  }

  if name == "external" {
    fail input.error_at(start, "external(...) has to be all that follows `NAME =`")
  }

  function = Function.from_name(name) else fail input.error_at(start, "there's no function {name}")
  for argument in 0..function.arity {
    if argument > 0 { input.expect_token(",") }
    parse_expression(edit input, edit steps, 0)
  }

  input.expect_token(")")
  steps.push(:call(function))
}

fn eat_operator(edit input: scan.Scanner, min_precedence: Int) -> Operator? {
  for operator in Operator.all {
    if operator.precedence >= min_precedence and input.eat_token(operator.symbol) {
      return operator
    }
  }

  none
}

// The loosest operator that can stand to the right of this one without parentheses. Powers group
// from the right, and their exponents may be negative.
fn Operator.right_precedence(self) -> Int {
  if self is :power { negation_precedence } else { @precedence + 1 }
}

fn parse_expression(edit input: scan.Scanner, edit steps: List<Step>, min_precedence: Int) {
  max_depth 1000

  parse_operand(edit input, edit steps)
  while eat_operator(edit input, min_precedence) is some(operator) {
    parse_expression(edit input, edit steps, operator.right_precedence())
    steps.push(:apply(operator))
  }
}

// Reads a formula, and leaves whatever follows it.
pub fn parse(edit input: scan.Scanner) -> Formula {
  var steps = List<Step>()
  parse_expression(edit input, edit steps, 0) catch TooDeep {} {
    fail input.error("this formula is nested too deeply")
  }

  Formula { steps }
}

spec fn figures_in(steps: [Step]) -> [Text] {
  claim result.size <= steps.size
  claim every step in steps {
    if step is :figure(name) { result.has(name) }
  }

  claim every j in 0..result.size {
    every i in 0..j { result[i] != result[j] }
  }

  last = steps.last() else return []
  earlier = figures_in(steps[..steps.size - 1])
  if last is :figure(name) and not earlier.has(name) { earlier + [name] } else { earlier }
}

pub spec fn Formula.figures(self) -> [Text] {
  claim result.size <= Size.max_items()

  figures_in(@steps)
}

// The figures that the formula names, each once, in the order that they first appear.
pub fn Formula.operands(self) -> List<Text> {
  claim result == @figures()
  claim every name: Text {
    result.has(name) == any step in @steps { step is :figure(own) and own == name }
  }

  var names = Set<Text>()
  for at, step in @steps {
    invariant names.keys() == figures_in(@steps[..at])

    if step is :figure(name) { names.add(name) }
  }

  names.into_list()
}

fn pop<T>(edit stack: List<T>) -> T { stack.pop() else panic("a step follows its operands") }

table Operator.of(self, left: F64, right: F64) -> F64 {
  :add      | _ | _ => left + right
  :subtract | _ | _ => left - right
  :multiply | _ | _ => left * right
  :divide   | _ | _ => left / right
  :power    | _ | _ => left.pow(right)
}

fn Function.call(self, edit stack: List<F64>) -> F64 {
  last = pop(edit stack)
  match self {
    :sqrt => last.sqrt()
    :cbrt => last.cbrt()
    :abs => last.abs()
    :exp => last.exp()
    :ln => last.ln()
    :log10 => last.log10()
    :sin => last.sin_full_range()
    :cos => last.cos_full_range()
    :tan => last.tan()
    :min => min(pop(edit stack), last)
    :max => max(pop(edit stack), last)
  }
}

// Works out the formula from a value for each of its `operands`. Every step has to be finite, so
// that `min(1 / 0, 5)` can't hide its mistake.
pub fn Formula.evaluate(self, values: Map<Text, F64>) -> F64 {
  var stack = List<F64>()
  for step in @steps {
    value = match step {
      :number(number) => number
      :pi => math.pi
      :figure(name) => values.get(name) else panic("every operand has a value")
      :negate => -pop(edit stack)
      :apply(operator) => {
        right = pop(edit stack)
        operator.of(pop(edit stack), right)
      }
      :call(function) => function.call(edit stack)
    }

    if not value.is_finite() { fail NotFinite {} }
    stack.push(value)
  }

  // Adding 0 turns -0 into 0, which would otherwise be saved as a different number.
  pop(edit stack) + 0.0
}

// Works out the formula from the numbers of its `operands`, in their order. It's none if a step
// isn't finite.
pub fn Formula.value_with(self, numbers: [F64]) -> F64? {
  claim before Formula.evaluate(_, given) {
    every at, name in @figures() {
      at < numbers.size and identical(given.get(name), some(numbers[at]))
    }
  }

  var values = Map<Text, F64>()
  for at, name in @operands() { values[name] = numbers[at] }
  @evaluate(values) catch NotFinite {} { return none }
}

pub spec fn Formula.value_if_known(self, numbers: [F64?]) -> F64? {
  opaque

  if numbers.size > Size.max_items() or numbers.any(number => number is none) { return none }
  @value_with(numbers.map(number => number else 0.0))
}

// Part of a formula as it's written, with the precedence of its outermost operator.
type Written { text: Text, precedence: Int = operand_precedence }

fn Written.at_least(take self, precedence: Int) -> Text {
  if @precedence >= precedence { take @text } else { "({@text})" }
}

// Writes the formula with no more parentheses than it needs.
pub fn Formula.written(self) -> Text {
  var stack = List<Written>()
  for step in @steps {
    written = match step {
      :number(number) => Written { text: "{number}" }
      :pi => Written { text: "pi" }
      :figure(name) => Written { text: name }
      :negate => {
        operand = pop(edit stack).at_least(negation_precedence)
        Written { text: "-{operand}", precedence: negation_precedence }
      }
      :apply(operator) => {
        right = pop(edit stack).at_least(operator.right_precedence())
        is_power = operator is :power
        var text =
          pop(edit stack).at_least(if is_power { operand_precedence } else { operator.precedence })
        text.add(if is_power { "^{right}" } else { " {operator.symbol} {right}" })
        Written { text, precedence: operator.precedence }
      }
      :call(function) => {
        arguments = stack.split_off(stack.size - function.arity).map(argument => argument.text)
        Written { text: "{function.name}({arguments.join(", ")})" }
      }
    }

    stack.push(written)
  }

  pop(edit stack).text
}
