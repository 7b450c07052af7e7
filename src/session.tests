// Random work on five laptops, with every kind of fault, compared with the model after each step.
import codec
import random { Rng }
import ./helpers { definition }
import ./model { Item, Meaning, Save, View }
import ./network { Faults }
import ./versions { Id }

const laptops: List<Text> = ["minji", "junho", "seoyeon", "haneul", "doyun"]
const figures: List<Text> = ["a", "b", "c", "d", "e", "f"]
const input_count = 3
const max_terms = 6

type Trial {
  network: Network,
  rng: Rng,
  typing: Rng,        // chooses the form that each number is typed in
  chain: List<Text>,  // the figures, shuffled so that their names say nothing of their order
  has_externals: Bool,
  items: List<Item> = [],
  ids: List<Id> = [],  // the program's id for each item

  // What each laptop has saved, in order.
  saves: List<List<Save>> = List.filled(laptops.size, []),

  // How many of those each laptop knows.
  counts: List<List<Int>> = List.filled(laptops.size, List.filled(laptops.size, 0)),
  cases_seen: Set<Text> = Set(),
}

fn Trial.book(self, laptop: Size) -> read Notebook { @network.machines[laptop].running().book }

fn Trial.view(self, laptop: Size) -> View {
  var saves = List<Save>()
  for author, own in @saves { saves.extend(own[..@counts[laptop][author]]) }
  known = Set.of(saves.map(save => save.item)).keys().sorted()
  View { items: @items, hashes: @ids.map(id => codec.hex(id.hash)), saves, known }
}

fn Trial.item_at(self, laptop: Size, at: Size) -> Int {
  @ids.find(@book(laptop).pages[at].id) else panic("the model knows every version")
}

// Checks that the laptop's next save is this item. Equal items have one id, and others don't share.
fn Trial.expect_save(edit self, laptop: Size, item: Item) {
  own = @network.machines[laptop].running().log.filter(entry => entry.author == laptops[laptop])
  version = own[@saves[laptop].size].version
  if item.meaning is :result(value) { expect version.value() == value }

  @items.push_unique(item)
  @ids.push_unique(version.id())
  id = @items.find(item) else panic("it was just added")
  expect @ids.find(version.id()) == id

  clock = @view(laptop).next_clock()
  @saves[laptop].push(Save { item: id, author: laptops[laptop], clock })
  @counts[laptop][laptop] += 1
}

fn Trial.any_form(edit self, number: Int) -> Text {
  forms = model.forms_of(number)
  forms[@typing.below(forms.size)]
}

fn Trial.answer(edit self, command: Command) -> List<Text> {
  execute(edit @network, command).lines catch refusal { ["refused: {refusal.reason}"] }
}

fn Trial.define(edit self, laptop: Size, name: Str, meaning: Meaning) {
  text = if meaning is :number(number) { @any_form(number) } else { model.written(meaning) }
  said = @answer(:act(laptop, :define(name, definition(text))))
  in_play = @view(laptop).definitions_in_play(name)
  if in_play is [only] and @items[only].meaning == meaning {
    expect said == ["unchanged"]
    return
  }

  external_count = in_play.count(id => @items[id].meaning is :external(_))
  if meaning is :number(_) and 0 < external_count == in_play.size {
    expect said == ["refused: {name} is external; use record"]
    @cases_seen.add(
      if in_play.size > 1 { "an input meets rival externals" } else { "an input meets an external" }
    )

    return
  }

  var lines = List<Text>()
  if external_count > 0 and meaning is not :external(_) {
    lines.push("{name} is no longer external")
    @cases_seen.add(
      if meaning is :number(_) { "an input ends an external" } else { "a formula ends an external" }
    )
  }

  if in_play.size > 1 { lines.push("this settles the dispute over {name}") }
  expect said == lines
  @expect_save(laptop, Item { name, meaning, links: in_play })
  if in_play.size == laptops.size { @cases_seen.add("a dispute among all laptops is settled") }
}

// Mostly the first few figures are inputs and the rest use earlier ones, but anything can happen.
fn Trial.define_any(edit self, laptop: Size, figure: Size) {
  is_odd = @rng.below(8) == 0
  if (figure < input_count) != is_odd {
    number = @rng.below(6)
    @define(laptop, @chain[figure], :number(number))
  } else {
    choices = if figure < input_count or @rng.below(10) == 0 { figures.size } else { figure }
    var terms = List<Text>()
    for _ in 0..@rng.between(1, max_terms) { terms.push(@chain[@rng.below(choices)]) }
    if @has_externals and @rng.below(2) == 0 {
      @define(laptop, @chain[figure], :external(Set.of(terms.first_items(2)).keys().sorted()))
    } else {
      @define(laptop, @chain[figure], :formula(terms))
    }
  }
}

// Everyone enters the figure apart, and then one of them hears all the sides and enters it again.
fn Trial.dispute_and_settle(edit self, laptop: Size, figure: Size) {
  for other in 0..laptops.size { @define_any(other, figure) }
  @exchange(:sync([]))
  @check(laptop)
  @define_any(laptop, figure)

  // An input is refused if every side is external, and then a formula settles it.
  name = copy @chain[figure]
  if @view(laptop).definitions_in_play(name).all(id => @items[id].meaning is :external(_))
      and @view(laptop).definitions_in_play(name).size > 1 {
    @define(laptop, name, :formula([@chain[0]]))
  }

  expect @book(laptop).definitions_in_play(name).size == 1
}

// Two laptops declare a figure external apart, and then one of them enters it again.
fn Trial.dispute_external(edit self, laptop: Size, other: Size, figure: Size) {
  name = copy @chain[figure]
  @define(laptop, name, :external([@chain[0]]))
  @define(other, name, :external([@chain[1]]))
  @exchange(:sync([laptop, other]))
  @define_any(laptop, figure)
}

// The result that calculating a figure should save, or none if that should be refused.
fn Trial.expected_result(self, laptop: Size, name: Str) -> Item? {
  view = @view(laptop)
  operands = view.operands(name)
  if operands.is_empty() or view.is_external(name) { return none }

  var links = view.definitions_in_play(name)
  for operand in operands { links.push(try view.at_hand(operand)) }

  values = Map.of(links[1..], used => (@items[used].name, view.value(used)))
  value = try model.apply(view.terms(name).map(term => values[term]))
  Item { name, meaning: :result(value), links }
}

fn Trial.calc(edit self, laptop: Size, name: Str) {
  item = @expected_result(laptop, name) else {
    expect execute(edit @network, :act(laptop, :calc(name))) fails Refusal { .. }
    return
  }

  said = execute(edit @network, :act(laptop, :calc(name))).lines
  @expect_save(laptop, item)
  if item.links.size > 4 { @cases_seen.add("a result has four operands or more") }

  shown = @book(laptop).latest_result(name) else panic("it was just calculated")
  id = @item_at(laptop, shown)
  expect @items[id] == item

  expect said == [@view(laptop).answer(id)]
}

// The versions that a record should rest on, or none if it should be refused.
fn expected_basis(view: View, name: Str, tested: Map<Text, Int>) -> List<Int>? {
  sources = view.operands(name)
  if not view.is_external(name) or tested.any((figure, _) => not sources.has(figure)) {
    return none
  }

  if tested.any((_, id) => view.items[id].meaning is :formula(_) | :external(_)) { return none }

  var links = view.definitions_in_play(name)
  for source in sources {
    links.push(if tested.get(source) is some(id) { id } else { try view.at_hand(source) })
  }

  links
}

fn Trial.record(edit self, laptop: Size, name: Str, tested: Map<Text, Int>) {
  number = @rng.between(8, 11)  // These sort differently as numbers and as text.
  before = @view(laptop)
  short_ids = Map.of(tested.keys(), figure => (figure, Text(before.hashes[tested[figure]][..8])))
  :input(value) = definition(@any_form(number)) else panic("this names no figure")
  command: Command = :act(laptop, :record(name, value, short_ids))
  links = expected_basis(before, name, tested) else {
    expect execute(edit @network, command) fails Refusal { .. }
    return
  }

  said = @answer(command)
  in_play = before.records_in_play(links)
  if in_play is [only] and before.value(only) == F64(number) {
    expect said == ["unchanged"]
    return
  }

  is_late = links.any(used => before.label(used) != "current")
  if not tested.is_empty() and not is_late and not in_play.is_empty() {
    advice = "to replace it, leave out using"
    expect said == ["refused: {name} already has a record on the current versions; {advice}"]
    @cases_seen.add(
      if in_play.size > 1 {
        "a late report spares disputed records"
      } else {
        "a late report spares the current record"
      }
    )

    return
  }

  if tested.is_empty() and is_late and not in_play.is_empty() {
    advice = "recalc, or name them with using"
    expect said == ["refused: {name} already has a record on these outdated versions; {advice}"]
    @cases_seen.add("a record without using spares an outdated one")
    return
  }

  item = Item { name, meaning: :record(number, in_play), links }
  @expect_save(laptop, item)
  after = @view(laptop)
  expect said[0] == after.answer(@items.find(item) else panic("it was just saved"))
  expect said[1..].join("")
    == if in_play.size > 1 { "this settles the dispute over {name}" } else { "" }

  if in_play.size > 1 {
    @cases_seen.add(
      if is_late { "an outdated dispute is settled" } else { "disputed records are settled" }
    )
  }

  // The harm: an old test's number pushes aside the one for today's design.
  if (is_late or not tested.is_empty()) and before.current_results(name) is [current] {
    expect @book(laptop).latest_result(name).map(at => @item_at(laptop, at)) == current
    expect after.current_results(name) == [current]
    @cases_seen.add("a late report meets a current record")
  }
}

// Usually the figure is external and a late report names its sources, but anything can happen.
fn Trial.record_any(edit self, laptop: Size, other: Size, figure: Size) {
  view = @view(laptop)
  externals = figures.filter(name => view.is_external(name))
  name = copy (@rng.choice(externals + externals + [@chain[figure]]) else panic("there's a choice"))
  var tested = Map<Text, Int>()
  if @rng.below(3) == 0 {
    for source in figures {
      if @rng.below(if view.operands(name).has(source) { 2 } else { 30 }) != 0 { continue }
      tested[source] = @rng.choice(view.versions(source)) else panic("every figure has a version")
    }
  }

  // Another laptop may record it apart, and then the first may record it again.
  is_shared = @rng.below(2) == 0
  if is_shared { @exchange(:sync([laptop, other])) }
  @record(laptop, name, tested)
  if is_shared {
    @record(other, name, tested)
    @exchange(:sync([laptop, other]))
    @check(other)
    if @rng.below(2) == 0 { @record(laptop, name, tested) }
  }

  if @rng.below(2) == 0 { @calc(laptop, @chain[figures.size - 1]) }
}

// Follows the plan by hand, and checks that `recalc` would have saved and said the same.
fn Trial.follow_plan(edit self, laptop: Size) {
  var twin = copy @network
  said = execute(edit twin, :act(laptop, :recalc)).lines

  var lines = List<Text>()
  for name in plan.of(@book(laptop)).ready {
    @calc(laptop, name)
    view = @view(laptop)
    [current] = view.current_results(name) else panic("a listed recalculation is current")
    lines.push("{name} = {view.content(current)}, current")
  }

  expect plan.of(@book(laptop)).ready == []
  expect twin.machines[laptop].running().log == @network.machines[laptop].running().log

  left = @work_to_do(laptop)
  if lines.is_empty() or left != ["nothing to recalculate"] { lines.append(left) }
  expect said.map(line => Text(line.trim())) == lines
}

// Settles, recalculates and records in the chain's order, so that records come to be built on.
fn Trial.finish_work(edit self, laptop: Size) {
  for figure in 0..figures.size {
    name = @chain[figure]
    if @view(laptop).definitions_in_play(name).size > 1 { @define_any(laptop, figure) }
    if plan.of(@book(laptop)).to_record.any(each => each.name == name) {
      @follow_plan(laptop)
      @record(laptop, name, Map())
      expect @view(laptop).current_results(name).size == 1
    }
  }

  @follow_plan(laptop)
}

// The network decides how much each laptop hears, but none may forget anything.
fn Trial.exchange(edit self, command: Command) {
  _ = execute(edit @network, command)
  for laptop, machine in @network.machines {
    counts = machine.running().counts()
    for author, name in laptops {
      count = counts.get(name) else 0
      expect @counts[laptop][author] <= count <= @saves[author].size
      @counts[laptop][author] = count
    }
  }
}

fn Trial.printed(edit self, laptop: Size, action: Action) -> List<Text> {
  execute(edit @network, :act(laptop, action)).lines.map(line => line.words().list().join(" "))
}

// What a status should end with. The plan's order is the program's to choose, and is checked by
// following it.
fn Trial.work_to_do(self, laptop: Size) -> List<Text> {
  view = @view(laptop)
  work = plan.of(@book(laptop))
  var lines = work.disputed.map(name => view.dispute_line(name))
  if not work.ready.is_empty() { lines.push("recalculate in this order:") }
  for at, name in work.ready { lines.push("{at + 1}. {name}") }
  for name in figures.filter(name => view.awaits_record(name, figures.size)) {
    lines.push("record {name} from {view.operands(name).join(", ")}")
  }

  if not work.blocked.is_empty() { lines.push("can't recalculate yet:") }
  for each in work.blocked {
    reason = report.obstacle(each.obstacle)
    expect view.excuses(each.name, figures.size).has(reason)
    lines.push("{each.name}, because {reason}")
  }

  if lines.is_empty() { ["nothing to recalculate"] } else { lines }
}

fn Trial.check_printed(edit self, laptop: Size) {
  view = @view(laptop)
  status = @printed(laptop, :status)
  expect status[..figures.size] == figures.map(name => view.status_row(name))
  expect status[figures.size..] == @work_to_do(laptop)

  for name in figures {
    expect @printed(laptop, :history(name)) == view.history(name)

    in_play = view.definitions_in_play(name)
    input_sides = in_play.count(id => @items[id].meaning is :number(_))
    if in_play.size > 1 and view.status_row(name).contains("mixed") {
      @cases_seen.add("a disputed formula has a mixed result")
    }

    if 0 < input_sides < in_play.size and not view.results(name).is_empty() {
      @cases_seen.add("a figure with a result is disputed between an input and a formula")
    }
  }
}

fn Trial.check(edit self, laptop: Size) {
  view = @view(laptop)
  book = copy @book(laptop)
  items = List.filled_by(book.pages.size, at => @item_at(laptop, at))
  expect items.sorted() == view.known
  for at, id in items {
    if not view.is_result(id) { continue }
    expect book.label(at).name == view.label(id)
    @cases_seen.add(view.label(id))
    records = view.records_beneath(id)
    if view.has_two_of_one_figure(records) {
      @cases_seen.add("a result reaches two records of one figure")
    }

    if view.label(id) == "current" and records.size > 1 {
      @cases_seen.add("a current result rests on several records")
    }

    // The harm: an engineer trusts a number that the accepted inputs don't give.
    if book.label(at) is :current {
      expect view.true_value(@items[id].name, figures.size) == view.value(id)
    }
  }

  @check_printed(laptop)
  for name in figures {
    expect book.definitions_in_play(name).map(at => items[at]).sorted()
      == view.definitions_in_play(name)
    expect view.current_results(name).size <= 1
    expect book.latest_result(name).map(at => items[at]) == view.latest_result(name)
  }

  work = plan.of(book)
  needed = figures.filter(name => view.needs_recalculation(name))
  expect work.disputed == figures.filter(name => view.is_disputed(name))
  expect work.ready.sorted()
    == needed.filter(name => view.true_value(name, figures.size) is not none)
  expect (
    work.ready + work.to_record.map(each => each.name) + work.blocked.map(each => each.name)
  ).sorted() == needed
}

fn Trial.step(edit self) {
  laptop = @rng.below(laptops.size)
  other = (laptop + 1) % laptops.size
  figure = @rng.below(figures.size)
  ticks = @rng.below(10)
  match @rng.below(if @has_externals { 31 } else { 17 }) {
    0..=2 => @define_any(laptop, figure)
    3..=8 => @calc(laptop, @chain[figure])
    9..=10 => @follow_plan(laptop)
    11..=12 => @exchange(:run(ticks))
    13..=14 => {
      @exchange(:sync([laptop, other]))
      expect @everything_shown(laptop) == @everything_shown(other)
    }
    15 => @dispute_and_settle(laptop, figure)
    16 => {
      _ = execute(edit @network, :event(laptop, :crash))
      _ = execute(edit @network, :run(ticks))
      @exchange(:event(laptop, :restart))
    }
    17..=19 => @finish_work(laptop)
    20 => @dispute_external(laptop, other, figure)
    else => @record_any(laptop, other, figure)
  }

  @check(laptop)
}

fn Trial.everything_shown(self, laptop: Size) -> List<Text> {
  book = @book(laptop)
  report.status(book) + book.names().flat_map(name => report.history(book, name))
}

// Returns the labels and the rare cases that came up.
fn run_trial(seed: Int, has_externals: Bool = false) -> Set<Text> {
  var rng = random.stream(seed, 1), chain = copy figures
  rng.shuffle(edit chain)
  var trial = Trial {
    network: Network(seed),
    rng,
    typing: random.stream(seed, 2),
    chain,
    has_externals,
  }

  trial.exchange(:add_laptops(laptops))
  trial.exchange(:set_faults(Faults { loss: 30, duplicates: 20, crashes: 20 }))
  for figure in 0..figures.size { trial.define_any(0, figure) }
  trial.exchange(:sync([]))
  for _ in 0..80 { trial.step() }

  trial.exchange(:sync([]))
  for laptop in 0..laptops.size {
    expect trial.counts[laptop] == trial.saves.map(saves => saves.size)
    expect trial.everything_shown(laptop) == trial.everything_shown(0)
    trial.check(laptop)
  }

  trial.cases_seen
}

test "laptops on a faulty network agree with the model" (seed: Int) { _ = run_trial(seed) }

test "the trials reach every label, and the rare cases" {
  var cases = Set<Text>()
  for seed in 0..5 { cases.add_all(run_trial(seed)) }
  expect cases == Set.of<Text>([
    "current",
    "stale",
    "mixed",
    "a dispute among all laptops is settled",
    "a result has four operands or more",
    "a disputed formula has a mixed result",
    "a figure with a result is disputed between an input and a formula",
  ])
}

test "laptops that also exchange records agree with the model" (seed: Int) {
  _ = run_trial(seed, has_externals: true)
}

test "the trials with records reach their rare cases" {
  var cases = Set<Text>()
  for seed in 0..20 { cases.add_all(run_trial(seed, has_externals: true)) }
  expect cases.has_all(Set.of<Text>([
    "disputed records are settled",
    "an outdated dispute is settled",
    "a late report meets a current record",
    "a late report spares the current record",
    "a late report spares disputed records",
    "an input meets an external",
    "an input meets rival externals",
    "an input ends an external",
    "a formula ends an external",
    "a record without using spares an outdated one",
    "a result reaches two records of one figure",
    "a current result rests on several records",
  ]))
}

type FleetPosition = Int where 0 <= it < 5

// The trials keep every laptop online, so this covers who takes part in an exchange.
test "an event changes only its own laptop, and work reaches just those that are up and online" (
  events: List<(FleetPosition, Event)>,
) {
  var network = Network(1), down = Set<Text>(), offline = Set<Text>()
  _ = execute(edit network, :add_laptops(laptops))
  for laptop, name in laptops {
    _ = execute(edit network, :act(laptop, :define(name, :input(1.0))))
  }

  for (laptop, event) in events {
    _ = execute(edit network, :event(laptop, event))
    match event {
      :offline => offline.add(laptops[laptop])
      :online => offline.swap_remove(laptops[laptop])
      :crash => down.add(laptops[laptop])
      :restart => down.swap_remove(laptops[laptop])
    }
  }

  group = laptops.filter(name => not down.has(name) and not offline.has(name))
  if group.size < 2 {
    expect execute(edit network, :sync([])) fails Refusal { .. }
  } else {
    _ = execute(edit network, :sync([]))
  }

  for laptop, name in laptops {
    expect network.machines[laptop].is_running() != down.has(name)

    _ = execute(edit network, :event(laptop, :restart))
    expect network.machines[laptop].running().book.names()
      == if group.has(name) { group.sorted() } else { [name] }
  }
}
