// Moonlight and air steadiness, and the order in which their combinations are used up.

pub module

// The cases of both run from the poorest to the best.
pub type Moon = bright | gray | dark
pub type Seeing = poor | average | steady

// The order of the rows is the order of booking. A step of moonlight counts the same as a step of
// seeing, and a tie spares the darker sky.
pub table Conditions | moon: Moon | seeing: Seeing {
  bright_poor        | :bright    | :poor
  bright_average     | :bright    | :average
  gray_poor          | :gray      | :poor
  bright_steady      | :bright    | :steady
  gray_average       | :gray      | :average
  dark_poor          | :dark      | :poor
  gray_steady        | :gray      | :steady
  dark_average       | :dark      | :average
  dark_steady        | :dark      | :steady
}

// Returns whether a proposal that needs `needed` can be observed in these conditions.
pub fn Conditions.meets(self, needed: Conditions) -> Bool {
  claim result == (is_dark_enough(@moon, needed.moon) and is_steady_enough(@seeing, needed.seeing))

  Int(@moon) >= Int(needed.moon) and Int(@seeing) >= Int(needed.seeing)
}

// The other claims rely on `meets`, so these two spell it out without using the order of the cases.
spec fn is_dark_enough(moon: Moon, needed: Moon) -> Bool {
  match needed {
    :bright => true
    :gray => moon is :gray | :dark
    :dark => moon is :dark
  }
}

spec fn is_steady_enough(seeing: Seeing, needed: Seeing) -> Bool {
  match needed {
    :poor => true
    :average => seeing is :average | :steady
    :steady => seeing is :steady
  }
}

// Conditions that are better in one way and no worse in the other are always booked later.
claim every better: Conditions {
  every poorer: Conditions {
    if better.meets(poorer) { Int(better) >= Int(poorer) }
  }
}

// So are those with more steps of moonlight and seeing together, or as many and a darker sky.
claim every better: Conditions {
  every poorer: Conditions {
    (Int(better) > Int(poorer))
      == (steps(better) > steps(poorer)
        or (steps(better) == steps(poorer) and Int(better.moon) > Int(poorer.moon)))
  }
}

spec fn steps(conditions: Conditions) -> Int { Int(conditions.moon) + Int(conditions.seeing) }

pub fn Conditions.with_both(moon: Moon, seeing: Seeing) -> Conditions {
  claim result.moon == moon and result.seeing == seeing

  Conditions.all.first_where(each => each.moon == moon and each.seeing == seeing)
    else panic("the table has every combination")
}

expect Conditions.dark_steady.meets(:gray_average)
expect Conditions.gray_average.meets(:gray_average)
expect not Conditions.bright_steady.meets(:gray_poor)
expect not Conditions.dark_poor.meets(:bright_average)

test "each row is named for its moon and seeing" {
  moon = each(Moon.all)
  seeing = each(Seeing.all)
  expect Conditions.with_both(moon, seeing).name == "{moon.name}_{seeing.name}"
}
