// The language that drives a simulation. A script has a command on each line.
import scan { ParseError, Scanner }
import ./formula { NotFinite, eat_name }
import ./network { Faults, Percent }
import ./versions { Definition, round_entered, short_id_digits }

// Something that an engineer does at a laptop, written after `LAPTOP:`.
pub type Action =
  | define(figure: Text, Definition)
  | calc(figure: Text)
  | record(figure: Text, value: F64, tested: Map<Text, Text>)  // short ids, by figure
  | recalc
  | status
  | history(figure: Text)

// Something that happens to a laptop.
pub type Event = offline | online | crash | restart

// Laptops are numbered in the order that the script adds them.
pub type Command =
  | add_laptops(names: List<Text>)
  | act(laptop: Size, Action)
  | event(laptop: Size, Event)
  | set_faults(Faults)
  | run(ticks: Size)
  | sync(laptops: List<Size>)  // none stands for all that can be reached

// `text` is the command as it was written, but with spaces for its other blanks.
pub data Line {
  number: Int,
  text: Text,
  command: Command,
  is_rounded: Bool = false,  // its input or record isn't quite the number that was typed
}

const digits = ascii_set("0123456789")
const hex_digits = ascii_set("0123456789abcdef")
const blanks = ascii_set_where(byte => byte.is_space())

fn next_offset(edit input: Scanner) -> Size {
  _ = input.skip_to_token()
  input.offset()
}

fn expect_name(edit input: Scanner, wanted: Str) -> Text {
  name = eat_name(edit input)
  if name.is_empty() { fail input.error("expected {wanted}") }
  name
}

fn parse_sources(edit input: Scanner) -> List<Text> {
  var sources = List<Text>()
  while sources.is_empty() or input.eat_token(",") {
    start = next_offset(edit input)
    name = expect_name(edit input, "a figure's name")
    if formula.is_reserved(name) { fail input.error_at(start, "{name} is a constant") }
    sources.push(name)
  }

  input.expect_token(")")
  sources
}

fn parse_definition(edit input: Scanner) -> Definition {
  var ahead = copy input
  if eat_name(edit ahead) == "external" and ahead.eat_token("(") {
    input = ahead
    return Definition.found_from(parse_sources(edit input))
  }

  start = next_offset(edit input)
  parsed = formula.parse(edit input)
  Definition.of(parsed) catch NotFinite {} {
    fail input.error_at(start, "this isn't a finite number")
  }
}

fn parse_short_id(edit input: Scanner) -> Text {
  start = next_offset(edit input)
  id = input.eat_while(hex_digits)
  if id.size != short_id_digits {
    fail input.error_at(
      start,
      "expected an id of {short_id_digits} digits from history, without its #",
    )
  }

  id
}

// Reads `using V a451b814, S 8c3e2363`, if that comes next.
fn parse_tested(edit input: Scanner) -> Map<Text, Text> {
  var tested = Map<Text, Text>(), ahead = copy input
  if eat_name(edit ahead) != "using" { return tested }

  input = ahead
  while tested.is_empty() or input.eat_token(",") {
    start = next_offset(edit input)
    figure = expect_name(edit input, "a figure's name")
    if tested.has(figure) { fail input.error_at(start, "{figure} is named twice") }
    tested[figure] = parse_short_id(edit input)
  }

  tested
}

fn parse_record(edit input: Scanner) -> Action {
  name = expect_name(edit input, "a figure's name")
  input.expect_token("=")
  start = next_offset(edit input)
  :input(value) = parse_definition(edit input)
    else fail input.error_at(start, "a record is a number, and can't name a figure")

  :record(name, value, parse_tested(edit input))
}

fn parse_action(edit input: Scanner) -> Action {
  wanted = "`NAME = ...`, calc, record, recalc, status or history"
  start = next_offset(edit input)
  word = expect_name(edit input, wanted)
  if input.eat_token("=") {
    if formula.is_reserved(word) { fail input.error_at(start, "{word} is a constant") }
    return :define(word, parse_definition(edit input))
  }

  match word {
    "calc" => :calc(expect_name(edit input, "a figure's name"))
    "record" => parse_record(edit input)
    "recalc" => :recalc
    "status" => :status
    "history" => :history(expect_name(edit input, "a figure's name"))
    else => fail input.error_at(start, "expected {wanted}")
  }
}

fn parse_percent(edit input: Scanner) -> Percent {
  start = next_offset(edit input)
  if input.eat_while(digits).to_int() is some(number)
      and Percent.of(number) is some(percent)
      and input.eat_token("%") {
    return percent
  }

  fail input.error_at(start, "expected a chance from 0% to 99%")
}

fn parse_faults(edit input: Scanner) -> Faults {
  var faults = Faults {}
  while input.skip_to_token() is not none {
    start = input.offset()
    match eat_name(edit input) {
      "loss" => faults.loss = parse_percent(edit input)
      "duplicates" => faults.duplicates = parse_percent(edit input)
      "crashes" => faults.crashes = parse_percent(edit input)
      else => fail input.error_at(start, "expected loss, duplicates or crashes")
    }
  }

  faults
}

fn parse_ticks(edit input: Scanner) -> Size {
  start = next_offset(edit input)
  if input.eat_while(digits).to_int() is some(number) and Size.of(number) is some(ticks) {
    return ticks
  }

  fail input.error_at(start, "expected a number of ticks")
}

fn parse_laptop(edit input: Scanner, laptops: Set<Text>) -> Size {
  start = next_offset(edit input)
  name = expect_name(edit input, "a laptop's name")
  laptops.position(name)
    else fail input.error_at(start, "there's no laptop {name}; add it with `laptops {name}`")
}

fn parse_new_laptops(edit input: Scanner, edit laptops: Set<Text>) -> List<Text> {
  var names = List<Text>()
  while names.is_empty() or input.skip_to_token() is not none {
    start = next_offset(edit input)
    name = expect_name(edit input, "a laptop's name")
    if not laptops.add(name) {
      fail input.error_at(start, "there's already a laptop {name}")
    }

    names.push(name)
  }

  names
}

fn parse_group(edit input: Scanner, laptops: Set<Text>) -> List<Size> {
  var group = List<Size>()
  while input.skip_to_token() is not none { group.push_unique(parse_laptop(edit input, laptops)) }
  if group.size == 1 { fail input.error("expected another laptop to sync with") }
  group
}

fn parse_command(edit input: Scanner, edit laptops: Set<Text>) -> Command {
  var ahead = copy input
  word = eat_name(edit ahead)
  if ahead.eat_token(":") {
    laptop = parse_laptop(edit input, laptops)
    input.expect_token(":")
    return :act(laptop, parse_action(edit input))
  }

  start = next_offset(edit input)
  input = ahead
  if Event.from_name(word) is some(event) {
    return :event(parse_laptop(edit input, laptops), event)
  }

  match word {
    "laptops" => :add_laptops(parse_new_laptops(edit input, edit laptops))
    "network" => :set_faults(parse_faults(edit input))
    "run" => :run(parse_ticks(edit input))
    "sync" => :sync(parse_group(edit input, laptops))
    else => fail input.error_at(
      start,
      "expected `LAPTOP:`, laptops, network, run, sync, offline, online, crash or restart",
    )
  }
}

// A line ends with LF, CR LF or CR, as it does in an editor.
fn with_lf_endings(script: Str) -> Text { script.replace("\r\n", "\n").replace("\r", "\n") }

// Reads a script as earlier releases did, with its inputs and records in full.
pub fn parse_unrounded(script: Str) -> List<Line> {
  var lines = List<Line>(), laptops = Set<Text>()
  for index, line in with_lf_endings(script).trim_prefix("\u{feff}").lines() {
    (text, _) = line.cut('#')
    if text.is_blank() { continue }

    var input = scan.new(text)
    command = {
      parsed = parse_command(edit input, edit laptops)
      input.expect_end()
      parsed
    } catch e {
      fail ParseError { ..e, line: index + 1 }
    }

    lines.push(Line { number: index + 1, text: text.trim().split_in(blanks).join(" "), command })
  }

  lines
}

// Reads a whole script, so that a mistake near its end is found before anything runs.
pub fn parse(script: Str) -> List<Line> {
  var lines = parse_unrounded(script)
  for edit line in lines {
    if edit line.command is :act(_, :define(_, :input(number)) | :record(_, number, _)) {
      rounded = round_entered(number)
      line.is_rounded = rounded != number
      number = rounded
    }
  }

  lines
}
