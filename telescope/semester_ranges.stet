// The ranges of a block, an overshoot and a carry, for both the library and the command.
//
// A semester holds these figures as plain Ints, and a merge refuses one that's out of range. If
// their types had the ranges, `of` would turn a wrong figure into none, which means it's left out.

part of semester

pub const max_block = 1_440
pub const max_overshoot = 1_000
pub const max_carried = 60_000_000

pub table Range | least: Int   | most: Int {
  block         | 1            | max_block
  overshoot     | 0            | max_overshoot
  carry         | -max_carried | max_carried
}

pub fn Range.has(self, figure: Int) -> Bool { @least <= figure <= @most }

// What a refusal says of a figure that's outside the range.
pub fn Range.rule(self) -> Text {
  "must be from {@least.with_commas()} to {@most.with_commas()}"
}

// A carry that a merge has checked, so that a partner's standing and balance can't overflow.
internal type ValidCarry = Int where -max_carried <= it <= max_carried

// These check nothing, and are only here so that the callers who use them still build.
pub type BlockMinutes = Int
pub type Overshoot = Int
pub type CarriedMinutes = Int
