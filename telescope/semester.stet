// What goes into a merge: the time that there is, and the partners' ranked proposals.

pub module

part semester_checks, semester_problems, semester_ranges, semester_terms

import ./budget { Budget, Minutes, max_items }
import ./conditions { Conditions }
import ./sky { Area, Position }

// Shares only count in proportion to each other, so percentages and plain weights both work.
pub type Weight = Decimal(6)
pub type Share = Weight where it > 0, "must be above 0"

// An overshoot is how far a partner may go past what it's entitled to and what it carried, as a
// percentage of them. A block is the length that the telescope's queue is scheduled in.
pub data Semester {
  regions: List<Region>,
  partners: List<Partner>,
  overshoot_percent: Int? = none,  // Without one, only a partner with its own has a ceiling.
  block_minutes: Int? = none,      // A partial grant is rounded down to whole blocks.
} where regions.size <= max_items

pub data Region { name: Text, area: Area, available: Budget }

// Carried minutes are left over from earlier semesters. They're positive if the partner is owed
// time, and negative for a debt.
pub data Partner {
  name: Text,
  share: Share,
  proposals: List<Proposal>,       // In the partner's own order, best first.
  carried_minutes: Int = 0,        // The partners' have to add up to 0.
  overshoot_percent: Int? = none,  // This replaces the semester's.
}

pub data Proposal {
  name: Text,
  needs: Conditions,         // The poorest moonlight and seeing that will do.
  targets: List<Target>,     // When time is short, the earlier ones get it.
  minimum: Minutes? = none,  // Without one, only the whole request is useful.
} where targets.size <= max_items

pub data Target { name: Text, position: Position, minutes: Minutes }

pub fn Proposal.requested(self) -> Int {
  claim result == asked_for(self)

  @targets.sum(target => target.minutes)
}

// The least time that's worth accepting. A minimum of 0 means that any time at all is.
pub fn Proposal.useful_minimum(self) -> Int {
  claim result == least_useful(self)

  max(@minimum else @requested(), 1)
}

pub fn Semester.available(self) -> Int { @regions.sum(region => region.available.total()) }

// Returns the index of the region that the position is in.
pub fn find_region(regions: [Region], position: Position) -> Size? {
  claim match result {
    some(at) => at < regions.size and regions[at].area.contains(position)
    none => every region in regions { not region.area.contains(position) }
  }

  regions.find_where(region => region.area.contains(position))
}
