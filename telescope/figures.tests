// Gives a merge the blocks, overshoots and carries that a caller only learns as it runs.
import ./samples { partner, region }
import ./semester { BlockMinutes, Overshoot, Partner, Problem, Semester }
import ./telescope { merge }

type Figure = block | converted_block | overshoot | converted_overshoot | overshoot_of_b | carry

// A is given the carry, and B its opposite.
fn giving(figure: Figure, value: Int) -> Semester {
  a = partner("A", 1, [])
  b = partner("B", 1, [])
  plain = Semester { regions: [region(:east, [(:dark_steady, 600)])], partners: [a, b] }
  match figure {
    :block => Semester { ..plain, block_minutes: value }
    :converted_block => Semester { ..plain, block_minutes: BlockMinutes.of(value) }
    :overshoot => Semester { ..plain, overshoot_percent: value }
    :converted_overshoot => Semester { ..plain, overshoot_percent: Overshoot.of(value) }
    :overshoot_of_b => Semester {
      ..plain,
      partners: [a, Partner { ..b, overshoot_percent: value }],
    }
    :carry => Semester {
      ..plain,
      partners: [
        Partner { ..a, carried_minutes: value },
        Partner { ..b, carried_minutes: 0 -% value },
      ],
    }
  }
}

fn refusal(semester: Semester) -> Problem? {
  _ = merge(semester) catch problem { return problem }
  none
}

test "a wrong block is refused" {
  expect refusal(giving(each(:converted_block, :block), each(1_800, 1_441, 0))) is not none
}

test "a wrong overshoot is refused" {
  figure = each(Figure.converted_overshoot, Figure.overshoot, Figure.overshoot_of_b)
  expect refusal(giving(figure, each(-5, 1_001))) is not none
}

test "a wrong carry is refused" {
  expect refusal(giving(:carry, each(60_000_001, -60_000_001))) is not none
}

// The ranges are written out from README.md, and mustn't come from the library.
fn range_of(figure: Figure) -> (Int, Int) {
  match figure {
    :block | :converted_block => (1, 1_440)
    :overshoot | :converted_overshoot | :overshoot_of_b => (0, 1_000)
    :carry => (-60_000_000, 60_000_000)
  }
}

test "however a figure is given, it's merged exactly if it's in range" (drawn: Int) {
  figure = each(Figure.all)
  (least, most) = range_of(figure)
  value = each(drawn, least - 1, least, most, most + 1, Int.min_value(), Int.max_value())
  expect (refusal(giving(figure, value)) is none) == (least <= value <= most)
}
