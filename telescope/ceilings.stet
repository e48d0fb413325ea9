// Works out the most that each partner may be given.
import ./semester {
  Partner, Semester, are_figures_in_range, is_carry_in_range, is_overshoot_in_range,
}

// `entitled` and the result have an item for each partner.
pub fn all_ceilings(semester: Semester, entitled: [Int]) -> List<i128?> {
  require entitled.size == semester.partners.size
  proved require are_figures_in_range(semester), every part in entitled { part >= 0 }
  claim result.size == entitled.size and every i, ceiling in result {
    is_ceiling(ceiling, semester.partners[i], entitled[i], semester)
  }

  var ceilings = List<i128?>()
  for index, partner in semester.partners {
    ceilings.push(ceiling_of(partner, entitled[index], semester))
  }

  ceilings
}

// Returns none if the partner has no ceiling. Eleven times the largest semester won't fit in an
// Int.
fn ceiling_of(partner: Partner, entitled: Int, semester: Semester) -> i128? {
  require entitled >= 0
  proved require is_carry_in_range(partner.carried_minutes),
    is_overshoot_in_range(partner.overshoot_percent),
    is_overshoot_in_range(semester.overshoot_percent)
  claim is_ceiling(result, partner, entitled, semester)

  percent = try (partner.overshoot_percent else semester.overshoot_percent)

  // A debt is only repaid when others book time. If it could cut into the entitlement, a partner
  // that asks for little would leave the telescope idle.
  max((i128(entitled) + partner.carried_minutes) * (100 + percent) / 100, i128(entitled))
}

// Returns how much of a request fits under the ceiling, for a partner that has `given` already.
pub fn room_for(requested: Int, given: Int, ceiling: i128?) -> Int {
  require requested >= 0, given >= 0, ceiling is none or (ceiling is some(most) and given <= most)

  if ceiling is some(most) { Int(min(most - given, i128(requested))) } else { requested }
}

// The ceiling is the last whole minute within the overshoot, or the entitlement if that's more.
pub spec fn is_ceiling(
  ceiling: i128?,
  partner: Partner,
  entitled: Int,
  semester: Semester,
) -> Bool {
  percent = match (partner.overshoot_percent, semester.overshoot_percent) {
    (some(own), _) => own
    (none, some(common)) => common
    (none, none) => return ceiling is none
  }

  hundredths = (entitled + partner.carried_minutes) * (100 + percent)
  ceiling is some(most)
    and if hundredths < entitled * 100 {
      most == entitled
    } else {
      most * 100 <= hundredths < (most + 1) * 100
    }
}
