// Amounts of telescope time, which are always whole minutes.

pub module

import ./conditions { Conditions }

// This is over a century. It's only here so that no total of such amounts can overflow.
pub const max_hours = 1_000_000

// The most regions in a semester, or targets in a proposal. A list this long would fill hundreds of
// gigabytes, and a total over one that's twice as long could overflow.
pub const max_items = 10_000_000_000

pub type Minutes = Int where 0 <= it <= max_hours * 60

// The most minutes that a semester can have.
pub const max_semester = max_items * 9 * max_hours * 60

pub type TotalMinutes = Int where 0 <= it <= max_semester

// An amount of time for each of the conditions, in the order of `Conditions.all`.
pub data Budget { minutes: [Minutes; 9] = [0; 9] }

pub fn Budget.at(self, conditions: Conditions) -> Minutes {
  claim every i, each in Conditions.all {
    if each == conditions { result == @minutes[i] }
  }

  @minutes[Int(conditions)]
}

pub fn Budget.set(edit self, conditions: Conditions, minutes: Minutes) {
  claim every each: Conditions {
    @at(each) == if each == conditions { minutes } else { (old self).at(each) }
  }

  @minutes[Int(conditions)] = minutes
}

// Conditions that aren't listed get no time. None may be listed twice, since adding the two could
// overbook the telescope, and keeping one could lose time.
pub fn Budget.of(amounts: [(Conditions, Minutes)]) -> Budget {
  require every later in 0..amounts.size {
    every earlier in 0..later { amounts[earlier].0 != amounts[later].0 }
  }

  claim every amount in amounts { result.at(amount.0) == amount.1 }
  claim every each: Conditions {
    result.at(each) == 0 or amounts.any(amount => amount.0 == each)
  }

  var budget = Budget {}
  for (conditions, minutes) in amounts { budget.set(conditions, minutes) }
  budget
}

pub fn Budget.total(self) -> Size {
  claim result == Conditions.all.sum(each => @at(each))
  claim result <= 9 * max_hours * 60

  @minutes.sum()
}

// The minutes in conditions that meet `needs`.
pub spec fn Budget.usable(self, needs: Conditions) -> Int {
  Conditions.all.sum(each => if each.meets(needs) { @at(each) } else { 0 })
}

// Takes out up to `wanted` minutes in conditions that meet `needs`, and returns what was taken.
pub fn Budget.draw(edit self, needs: Conditions, wanted: Minutes) -> Budget {
  // No minute is made or lost, and none is taken that can't be used.
  claim every each: Conditions { result.at(each) + @at(each) == (old self).at(each) }
  claim result.total() + @total() == (old self).total()
  claim every each: Conditions {
    if result.at(each) > 0 { each.meets(needs) }
  }

  // Better conditions are only touched once the poorer ones that would do are gone.
  claim every poorer: Conditions {
    every better: Conditions {
      if Int(poorer) < Int(better) and poorer.meets(needs) and result.at(better) > 0 {
        @at(poorer) == 0
      }
    }
  }

  // It only falls short when nothing that would do is left.
  claim result.total() == min(wanted, (old self).usable(needs))
  claim @usable(needs) == (old self).usable(needs) - result.total()

  var drawn = Budget {}, missing = wanted
  for conditions in Conditions.all {
    if not conditions.meets(needs) { continue }
    minutes = min(missing, @at(conditions))
    drawn.set(conditions, minutes)
    @set(conditions, @at(conditions) - minutes)
    missing -= minutes
  }

  drawn
}
