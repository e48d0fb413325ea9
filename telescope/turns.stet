// Decides which partner goes next.
import ./budget { TotalMinutes }
import ./semester { Share, ValidCarry }

// Where one partner stands, partway through a merge.
pub data Standing {
  share: Share,
  carried: ValidCarry,
  minutes: TotalMinutes,  // What its proposals have got so far.
  waiting: Size,          // How many of them haven't been considered yet.
}

// Says that (minutes - carried) / share is no more for a than for b, exactly.
spec fn is_no_fuller(a: Standing, b: Standing) -> Bool {
  (a.minutes - a.carried) * b.share.units <= (b.minutes - b.carried) * a.share.units
}

spec fn is_as_full(a: Standing, b: Standing) -> Bool {
  (a.minutes - a.carried) * b.share.units == (b.minutes - b.carried) * a.share.units
}

// Returns the index of the partner with the least of its share filled, out of those that have a
// proposal left. A debt counts as time that it's been given, and time that it's owed as the
// opposite. A tie goes to the larger share, and then to the partner that's listed first.
pub fn next_partner(standings: [Standing]) -> Size? {
  claim if result is some(next) { next < standings.size and standings[next].waiting > 0 }
  claim every other in standings {
    if other.waiting > 0 {
      result is some(next) and is_no_fuller(standings[next], other)
    }
  }

  claim every index, other in standings {
    if result is some(next) and other.waiting > 0 and is_as_full(standings[next], other) {
      standings[next].share > other.share
        or (standings[next].share == other.share and next <= index)
    }
  }

  var best: Size? = none
  for index, standing in standings {
    if standing.waiting == 0 { continue }
    if best is some(leader) and not standing.goes_before(standings[leader]) { continue }
    best = index
  }

  best
}

// The two fractions are cross-multiplied, so that no rounding can make or break a tie.
fn Standing.goes_before(self, other: Standing) -> Bool {
  fill = i128(@filled()) * i128(other.share.units)
  other_fill = i128(other.filled()) * i128(@share.units)
  fill < other_fill or (fill == other_fill and @share > other.share)
}

// Subtracting in an Int keeps each product to one multiplication, which halves the time of a turn.
fn Standing.filled(self) -> Int { @minutes - @carried }
