// The reasons that a semester is refused, and their wording.

part of semester

// A reason that a semester can't be merged. Each text is the name of what's at fault.
pub type Problem =
  | repeated_region(Text)
  | repeated_partner(Text)
  | repeated_proposal(Text)
  | empty_region(Text)
  | overlapping_regions(Text, Text)
  | nothing_requested(Text)
  | minimum_above_request(Text)
  | unbalanced_carries(sum: i128)
  | block_out_of_range(minutes: Int)
  | overshoot_out_of_range(partner: Text?, percent: Int)  // With no partner, it's the semester's.
  | carry_out_of_range(partner: Text, minutes: Int)

pub Problem is Shown {
  fn text(self) -> Text {
    match self {
      :repeated_region(name) => "two regions are named \"{name}\""
      :repeated_partner(name) => "two partners are named \"{name}\""
      :repeated_proposal(name) => "two proposals are named \"{name}\""
      :empty_region(name) => "region \"{name}\" covers no sky"
      :overlapping_regions(first, second) => "regions \"{first}\" and \"{second}\" overlap"
      :nothing_requested(name) => "proposal \"{name}\" asks for no time"
      :minimum_above_request(name) => "proposal \"{name}\" has a minimum above what it asks for"
      :unbalanced_carries(sum) => "the partners' carried minutes add up to {sum}, and not to 0"
      :block_out_of_range(minutes) =>
        "the semester has a block of {minutes} minutes, which {Range.block.rule()}"
      :overshoot_out_of_range(partner, percent) => {
        owner = if partner is some(name) { "partner \"{name}\"" } else { "the semester" }
        "{owner} has an overshoot of {percent} percent, which {Range.overshoot.rule()}"
      }
      :carry_out_of_range(name, minutes) =>
        "partner \"{name}\" carries {minutes} minutes, which {Range.carry.rule()}"
    }
  }
}
