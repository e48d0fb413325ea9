// Reads a block, an overshoot and a carry from JSON. Each is checked as it's read, so that a
// refusal gives its place in the file. They're stand-ins because a `where` can't take its message
// from the library.
import telescope/semester { Range }

// An Int would refuse the 45.0 that a script may write, though that's a whole number.
pub type Whole = Decimal(0)

pub type BlockEntry = distinct Int where Range.block.has(Int(it))

pub BlockEntry is StandIn {
  rejection = "{Range.block.rule()} minutes"
  fn stand_in(self) -> Whole { Whole(Int(self)) }
  fn from_stand_in(take number: Whole) -> BlockEntry? { BlockEntry.of(number.units) }
}

pub type OvershootEntry = distinct Int where Range.overshoot.has(Int(it))

pub OvershootEntry is StandIn {
  rejection = "{Range.overshoot.rule()} percent"
  fn stand_in(self) -> Whole { Whole(Int(self)) }
  fn from_stand_in(take number: Whole) -> OvershootEntry? { OvershootEntry.of(number.units) }
}

pub type CarriedEntry = distinct Int where Range.carry.has(Int(it))

pub CarriedEntry is StandIn {
  rejection = "{Range.carry.rule()} minutes"
  fn stand_in(self) -> Whole { Whole(Int(self)) }
  fn from_stand_in(take number: Whole) -> CarriedEntry? { CarriedEntry.of(number.units) }
}
