// Finds the figures that keep a result from being current. src/report.stet puts that in words.
import ./lineage { Lineage, Reach }

// A note names this many figures for each fault, and counts the rest.
const max_names = 3

// What can be wrong with a figure beneath a result, from the worst down.
pub type Fault = mixed | disputed | changed

const fault_count = Fault.all.size

// The figures that have one fault, in order.
pub data Names { first: List<Str> = [], count: Size = 0 }

fn Names.add(edit self, name: Str) {
  from name

  if @first.size < max_names { @first.push(name) }
  @count += 1
}

// Each figure that's to blame for one result, under the worst of its faults.
pub type Blame { by_fault: [Names; fault_count] }

fn Blame.new() -> Blame { Blame { by_fault: [Names {}; fault_count] } }

pub fn Blame.names(self, fault: Fault) -> read Names { @by_fault[Int(fault)] }

// What's wrong with this definition or record itself, whatever it rests on.
fn own_fault(graph: Lineage, at: Size) -> Fault? {
  node = graph.nodes[at]
  in_play = graph.in_play_for(node.subject())
  if in_play == [at] { return none }

  // Any definition of a disputed figure is blamed on the dispute, but a replaced record isn't.
  is_disputed = in_play.size > 1 and (node.is_definition() or in_play.has(at))
  if is_disputed { :disputed } else { :changed }
}

// A figure has this fault for any result that reaches the evidence.
type Suspect { name: Str, fault: Fault, evidence: Evidence }

type Evidence = version(Size) | two_of(rivals: Frozen<List<Size>>)

// The suspects that are beneath any of these results, sorted by name.
fn suspects(graph: Lineage, results: [Size]) -> List<Suspect> {
  var found = List<Suspect>()
  for rivals in take graph.rivalries(graph.beneath(results)) {
    name = graph.nodes[rivals[0]].name[..]
    for at in rivals {
      fault = own_fault(graph, at) else continue
      found.push(Suspect { name, fault, evidence: :version(at) })
    }

    if rivals.size > 1 {
      found.push(Suspect { name, fault: :mixed, evidence: :two_of(Frozen.of(rivals)) })
    }
  }

  found.sort_by(suspect => suspect.name)
  found
}

// A single result reaches all the evidence that's beneath it, so every suspect is to blame.
pub fn of_result(graph: Lineage, at: Size) -> Blame {
  var blame = Blame()
  for figure in suspects(graph, [at]).chunks_by(suspect => suspect.name) {
    worst = figure.min_by(suspect => Int(suspect.fault)) else panic("a chunk isn't empty")
    blame.by_fault[Int(worst.fault)].add(worst.name)
  }

  blame
}

// For each fault, the results of a batch that find it in this figure, as a bit for each.
type Culprit { name: Str, found_by: [u64; fault_count] = [0; fault_count] }

// `evidence` has each suspect's.
fn culprits(suspects: [Suspect], evidence: [Evidence], reach: Reach) -> List<Culprit> {
  var found = List<Culprit>()
  for index, each in evidence {
    results = match each {
      :version(at) => reach.of(at)
      :two_of(rivals) => reach.of_two(rivals)
    }

    if results == 0 { continue }

    suspect = suspects[index]
    if found.last()?.name != suspect.name { found.push(Culprit { name: suspect.name }) }
    found[found.size - 1].found_by[Int(suspect.fault)] |= results
  }

  found
}

fn of_batch(culprits: [Culprit], result_count: Size) -> List<Blame> {
  // Neighbors such as a list of weights are mostly alike, and are then counted together.
  runs = culprits.chunks_by(culprit => culprit.found_by)
  List.filled_by(result_count, k => {
    var blame = Blame()
    for run in runs {
      worst = run[0].found_by.find_where(word => word & lineage.bit(k) != 0) else continue
      edit names = blame.by_fault[worst]
      for culprit in run.first_items(max_names - names.first.size) {
        names.first.push(culprit.name)
      }

      names.count += run.size
    }

    blame
  })
}

// The same as `of_result` for each of many, but much quicker, since a batch shares one walk.
pub fn of_results(graph: Lineage, results: [Size]) -> List<Blame> {
  beneath = suspects(graph, results)

  // Every batch reads all of this, and little of the rest, so it's kept compact.
  evidence = beneath.map(suspect => copy suspect.evidence)
  results.chunks(lineage.batch_size).list().flat_map(batch => {
    of_batch(culprits(beneath, evidence, graph.reach(batch)), batch.size)
  })
}
