fn parsed(text: Str) -> Formula {
  var input = scan.new(text)
  formula = parse(edit input)
  input.expect_end()
  formula
}

fn value_of(text: Str) -> F64 {
  parsed(text).evaluate(Map.of_pairs([("x", 3.0), ("선속", 14.0)]))
}

test "operators and functions follow the usual conventions" {
  expect value_of("1 + 2 * 3") == 7.0
  expect value_of("(1 + 2) * 3") == 9.0
  expect value_of("10 - 4 - 3") == 3.0
  expect value_of("24 / 4 / 3") == 2.0
  expect value_of("2^3^2") == 512.0
  expect value_of("-x^2") == -9.0
  expect value_of("2^-1 * 4") == 2.0
  expect value_of("2 * -x + 1") == -5.0
  expect value_of("1.5e3 + .5 + 25E-2") == 1500.75
  expect value_of("선속 - x") == 11.0
  expect value_of("sqrt(16) + cbrt(27)") == 7.0
  expect value_of("abs(-2) + log10(1000)") == 5.0
  expect value_of("exp(0) + ln(1)") == 1.0
  expect value_of("sin(pi / 2) - cos(pi)") == 2.0
  expect value_of("min(x, 2) * 10 + max(x, 2)") == 23.0
}

expect value_of("tan(pi / 4)").is_near(1.0, 1e-15)
expect value_of("ln(exp(2))").is_near(2.0, 1e-15)
expect value_of("-0").bits() == 0
expect parsed("b * a + b").operands() == ["b", "a"]
expect parsed("( a*b )+1.0") == parsed("a * b + 1")
expect parsed(unicode.nfd("선속")) == parsed("선속")

test "each operand gets its own number" {
  formula = parsed("h / g / f / e / d / c / b / a - h")
  expect formula.value_with([40320.0, 7.0, 6.0, 5.0, 4.0, 3.0, 2.0, 1.0]) == -40312.0
  expect formula.value_with([40320.0, 7.0, 6.0, 5.0, 4.0, 3.0, 2.0, 0.0]) is none
}

test "a step with no finite value fails the whole formula" {
  expect value_of(
    each("1 / 0", "sqrt(-1)", "ln(0)", "1e308 * 10", "min(1 / 0, 5)")
  ) fails NotFinite {}
}

fn complaint(text: Str) -> Text {
  _ = parsed(text) catch e { return "{e.column}: {e.message}" }
  "none"
}

test complaint {
  ""         => "1: expected a number, a name or `(`"
  "1 +"      => "4: expected a number, a name or `(`"
  "1.2.3"    => "1: this number is malformed or too large"
  "1e999"    => "1: this number is malformed or too large"
  "1 + f(2)" => "5: there's no function f"
}

test "parentheses and arguments have to match" {
  expect parsed(each("(1", "1)", "min(1)", "sqrt(1, 2)", "2 x")) fails scan.ParseError { .. }
}

expect complaint("(".repeat(5000)).ends_with("this formula is nested too deeply")

type Tree = leaf(u8) | x | negated(Tree) | joined(Tree, Operator, Tree) | least(Tree, Tree)

fn Tree.bracketed(self) -> Text {
  match self {
    :leaf(number) => "{number}"
    :x => "x"
    :negated(inner) => "(-{inner.bracketed()})"
    :joined(left, operator, right) => "({left.bracketed()}{operator.symbol}{right.bracketed()})"
    :least(left, right) => "min({left.bracketed()},{right.bracketed()})"
  }
}

test "a written formula reads back the same" (tree: Tree) {
  formula = parsed(tree.bracketed())
  expect parsed(formula.written()) == formula
}

expect parsed("((a*b))+(c-(d-1.50))/(-e)^(2)").written() == "a * b + (c - (d - 1.5)) / (-e)^2"
expect parsed("2*pi").written() == "2 * pi"
