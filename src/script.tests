import ./helpers { definition }

fn command(line: Str) -> Command { parse("laptops minji 준호\n{line}")[1].command }

test "each command is read" {
  expect command("laptops a b") == :add_laptops(["a", "b"])
  expect command("minji: speed = -2 * 7") == :act(0, :define("speed", :input(-14.0)))
  expect command("준호:저항=2*선속") == :act(1, :define("저항", definition("2 * 선속")))
  expect command("minji: calc power") == :act(0, :calc("power"))
  expect command("minji: record drag = 1200 / 2") == :act(0, :record("drag", 600.0, Map()))
  expect command("minji: recalc") == :act(0, :recalc)
  expect command("minji: status") == :act(0, :status)
  expect command("minji: history power") == :act(0, :history("power"))
  expect command("crash 준호") == :event(1, :crash)
  expect command("run 20") == :run(20)
  expect command("sync") == :sync([])
  expect command("sync 준호 minji") == :sync([1, 0])
  expect command("network") == :set_faults(Faults {})
  expect command("network crashes 1% loss 99% duplicates 3%")
    == :set_faults(Faults { loss: 99, duplicates: 3, crashes: 1 })
}

test "a command's word can also be a laptop's or a figure's name" {
  expect parse("laptops run\nrun: status = 1")[1].command == :act(0, :define("status", :input(1.0)))
}

test "comments, blank lines and a Windows editor's marks are skipped" {
  expect parse("\u{feff}# a ship\r\n\r\n  sync  # at last\r\n")
    == [Line { number: 3, text: "sync", command: :sync([]) }]
}

table LineEnd | text: Str {
  lf          | "\n"
  cr_lf       | "\r\n"
  cr          | "\r"
}

// A line with a command, a comment, both or neither.
type DrawnLine { ticks: u8?, comment: Text?, end: LineEnd }

test "every command is found on its own line, however the lines end" (drawn: List<DrawnLine>) {
  var script = "", expected = List<Line>()
  for index, line in drawn {
    script.add(" ")  // Otherwise an empty line's LF would join the CR before it.
    if line.ticks is some(ticks) {
      script.add("run {ticks}")
      expected.push(Line { number: index + 1, text: "run {ticks}", command: :run(ticks) })
    }

    if line.comment is some(comment) { script.add("#{comment.words().list().join(" ")}") }
    script.add(line.end.text)
  }

  expect parse(script) == expected
}

fn complaint(line: Str) -> Text {
  _ = command(line) catch e { return "{e.line}:{e.column}: {e.message}" }
  "none"
}

test complaint {
  "jun: status"              => "2:1: there's no laptop jun; add it with `laptops jun`"
  "laptops minji"            => "2:9: there's already a laptop minji"
  "laptops"                  => "2:8: expected a laptop's name"
  "crash"                    => "2:6: expected a laptop's name"
  "sync minji minji"         => "2:17: expected another laptop to sync with"
  "run -1"                   => "2:5: expected a number of ticks"
  "run 99999999999999999999" => "2:5: expected a number of ticks"
  "network loss 100%"        => "2:14: expected a chance from 0% to 99%"
  "network loss 0.3"         => "2:14: expected a chance from 0% to 99%"
  "network fog 1%"           => "2:9: expected loss, duplicates or crashes"
  "minji: pi = 3"            => "2:8: pi is a constant"
  "minji: x = 1 / 0"         => "2:12: this isn't a finite number"
  "minji: calc"              => "2:12: expected a figure's name"
  "minji: calc 2x"           => "2:13: expected a figure's name"
  "minji: record"            => "2:14: expected a figure's name"
  "minji: record x = 1 / 0"  => "2:19: this isn't a finite number"
  "minji: record x = 2 * y"  => "2:19: a record is a number, and can't name a figure"
  "minji: speed 14"          => "2:8: expected `NAME = ...`, calc, record, recalc, status or history"
}

expect complaint("status").starts_with("2:1: expected `LAPTOP:`, laptops")
expect complaint("minji: speed = 14 knots").starts_with("2:19: ")

test "an external figure's sources are sorted, and repeats are dropped" {
  expect command("minji: RT = {each("external(S, V)", "external ( V,S , V )")}")
    == :act(0, :define("RT", :external(["S", "V"])))
}

test "a figure can be called external or record" {
  expect command("minji: record = 1") == :act(0, :define("record", :input(1.0)))
  expect command("minji: record record = 1") == :act(0, :record("record", 1.0, Map()))
  expect command("minji: external = external(external)")
    == :act(0, :define("external", :external(["external"])))
  expect definition("external + 1") is :formula(parsed) and parsed.operands() == ["external"]
}

test "external(...) names figures, and is the whole right side" {
  expect complaint("minji: x = external()") == "2:21: expected a figure's name"
  expect complaint("minji: x = external(V,)") == "2:23: expected a figure's name"
  expect complaint("minji: x = external(14)") == "2:21: expected a figure's name"
  expect complaint("minji: x = external(pi)") == "2:21: pi is a constant"
  expect complaint("minji: x = external(V * 2)").starts_with("2:23: ")
  expect complaint("minji: x = external(V) + 1").starts_with("2:24: ")
  expect complaint("minji: x = 2 * external(V)")
    == "2:16: external(...) has to be all that follows `NAME =`"
}

test "a late report names versions, whatever its figures are called" {
  tested = Map.of_pairs<Text, Text>([("using", "12345678"), ("선속", "1e5abcde")])
  expect command("minji: record using = 2 * 3 using using 12345678 ,선속 1e5abcde")
    == :act(0, :record("using", 6.0, tested))
}

test "a late report names each figure once, with a whole id" {
  start = "minji: record x = 1 using"
  expect complaint(start) == "2:26: expected a figure's name"
  expect complaint("{start} V a451b814,") == "2:38: expected a figure's name"
  expect complaint("{start} V a451b814, V a451b814") == "2:39: V is named twice"
  expect complaint("{start} V a451b814 S 8c3e2363").starts_with("2:38: ")
  expect complaint("{start} V {each("#a451b814", "a451b81", "a451b8140", "A451B814")}")
    == "2:29: expected an id of 8 digits from history, without its #"
}
