// Gives a merge the blocks, overshoots and carries that a caller only learns as it runs.
import ./samples { partner, region }
import ./semester { BlockMinutes, CarriedMinutes, Overshoot, Partner, Problem, Semester }
import ./telescope { merge }

type Figure = block | converted_block | overshoot | converted_overshoot | overshoot_of_b | carry

// A is given the carry, and B its opposite.
fn giving(figure: Figure, value: Int) -> Semester {
  a = partner("A", 1, [])
  b = partner("B", 1, [])
  plain = Semester { regions: [region(:east, [(:dark_steady, 600)])], partners: [a, b] }
  match figure {
    :block => Semester { ..plain, block_minutes: value }
    :converted_block => Semester { ..plain, block_minutes: BlockMinutes.of(value) }
    :overshoot => Semester { ..plain, overshoot_percent: value }
    :converted_overshoot => Semester { ..plain, overshoot_percent: Overshoot.of(value) }
    :overshoot_of_b => Semester {
      ..plain,
      partners: [a, Partner { ..b, overshoot_percent: value }],
    }
    :carry => Semester {
      ..plain,
      partners: [
        Partner { ..a, carried_minutes: value },
        Partner { ..b, carried_minutes: 0 -% value },
      ],
    }
  }
}

fn refusal(semester: Semester) -> Problem? {
  _ = merge(semester) catch problem { return problem }
  none
}

test "a wrong block is refused" {
  minutes = each(1_800, 1_441, 0)
  expect refusal(giving(each(:converted_block, :block), minutes)) == :block_out_of_range(minutes)
}

test "a wrong overshoot is refused, and is said to be the semester's or the partner's" {
  percent = each(-5, 1_001)
  expect refusal(giving(each(:converted_overshoot, :overshoot), percent))
    == :overshoot_out_of_range(none, percent)
  expect refusal(giving(:overshoot_of_b, percent)) == :overshoot_out_of_range("B", percent)
}

test "a wrong carry is refused, whether or not the carries add up" {
  minutes: CarriedMinutes = each(60_000_001, -60_000_001)
  expect refusal(giving(:carry, minutes)) == :carry_out_of_range("A", minutes)
  partners = [partner("A", 1, []), partner("B", 1, [], carried: minutes)]
  expect refusal(Semester { regions: [], partners }) == :carry_out_of_range("B", minutes)
}

test "the semester's overshoot is refused even if no partner would use it" {
  partners = [partner("A", 1, [], overshoot: 10)]
  expect refusal(Semester { regions: [], partners, overshoot_percent: -5 })
    == :overshoot_out_of_range(none, -5)
}

test "a wrong block is reported before a repeated partner" {
  twice = Semester { regions: [], partners: [partner("A", 1, []), partner("A", 1, [])] }
  expect refusal(Semester { ..twice, block_minutes: 0 }) == :block_out_of_range(0)
  expect refusal(Semester { ..twice, block_minutes: 30 }) == :repeated_partner("A")
}

// The ranges are written out from README.md, and mustn't come from the library.
fn range_of(figure: Figure) -> (Int, Int) {
  match figure {
    :block | :converted_block => (1, 1_440)
    :overshoot | :converted_overshoot | :overshoot_of_b => (0, 1_000)
    :carry => (-60_000_000, 60_000_000)
  }
}

test "however a figure is given, it's merged exactly if it's in range" (drawn: Int) {
  figure = each(Figure.all)
  (least, most) = range_of(figure)
  value = each(drawn, least - 1, least, most, most + 1, Int.min_value(), Int.max_value())
  expect (refusal(giving(figure, value)) is none) == (least <= value <= most)
}
