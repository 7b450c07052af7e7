// The things that laptops exchange: versions of inputs, formulas and results, which never change.
import bytes { Bytes }
import codec
import printf
import sha256
import ./formula { Formula }

// The hash of a version. It leaves out who made the version and when, so the same work done on two
// laptops has one id.
pub data Id { hash: [u8; 32] }

pub Id is Ordered

pub const short_id_digits = 8

// Enough of the id for people to tell versions apart. Scripts name versions by it, so a change to
// how a Version is encoded would break them.
pub fn Id.short(self) -> Text { codec.hex(@hash[..short_id_digits / 2]) }

const entered_digits = 12

// What an input or a record counts as. It's rounded before it's saved, and not just when it's shown
// or compared, so that two forms of a number have one id and give the same results on any laptop.
pub fn round_entered(number: F64) -> F64 {
  printf.format_double(number, 'g', entered_digits).to_float()
    else panic("a finite number is still finite when it's rounded")
}

// What an engineer says that a figure is.
pub type Definition =
  | input(F64)
  | formula(Formula)
  | external(sources: List<Text>)  // found elsewhere, as in a tank test, from these figures

// The order of the sources and any repeats are dropped, so that they don't change the id.
pub fn Definition.found_from(sources: [Text]) -> Definition {
  :external(Set.of(sources).keys().sorted())
}

// Arithmetic that names no other figure, such as `14 * 0.5144`, is an input.
pub fn Definition.of(take formula: Formula) -> Definition {
  if formula.operands().is_empty() { :input(formula.evaluate(Map())) } else { :formula(formula) }
}

pub type Content =
  | definition(Definition, replaces: List<Id>)       // the ids are sorted
  | result(F64, uses: List<Id>)                      // the formula, and then each of its operands
  | record(F64, uses: List<Id>, replaces: List<Id>)  // an external figure's result, with both

pub data Version { name: Text, content: Content }

pub Version is Bytes

pub fn Version.id(self) -> Id { Id { hash: sha256.sha256(bytes.encode(self)) } }

// Whether it's a result, either calculated or recorded.
pub fn Version.is_result(self) -> Bool { @content is :result(_, _) | :record(_, _, _) }

// Whether it replaces several versions, which were the sides of a dispute.
pub fn Version.settles_dispute(self) -> Bool {
  @content is :definition(_, replaces) | :record(_, _, replaces) and replaces.size > 1
}

// The number of an input or a result. A formula has none.
pub fn Version.value(self) -> F64? {
  match @content {
    :definition(:input(value), _) | :result(value, _) | :record(value, _, _) => value
    :definition(:formula(_) | :external(_), _) => none
  }
}

// Like `==`, but it also tells a number of 0 from one of -0, as the id does.
pub fn Version.is_same(self, other: Version) -> Bool {
  claim result == (self == other and identical(@value(), other.value()))

  self == other and @value().map(value => value.bits()) == other.value().map(value => value.bits())
}
