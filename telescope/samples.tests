// Short ways for tests to build a semester.
import ./budget { Budget, Minutes }
import ./conditions { Conditions }
import ./semester { Partner, Proposal, Region, Share, Target }
import ./sky { Area, Position }

// Tests use a sky with two regions, and a gap that neither of them covers.
pub table Place | ra: F64 {
  east          | 60.0
  west          | 180.0
  gap           | 300.0
}

pub fn region(place: Place, available: [(Conditions, Minutes)]) -> Region {
  area = Area { ra_from: place.ra - 60.0, ra_to: place.ra + 60.0 }
  Region { name: place.name, area, available: Budget.of(available) }
}

pub fn proposal(
  name: Str,
  needs: Conditions,
  requests: [(Place, Minutes)],
  minimum: Minutes? = none,
) -> Proposal {
  targets = requests.map(((place, minutes)) => Target {
    name: "{name} {place.name}",
    position: Position { ra: place.ra, dec: 0.0 },
    minutes,
  })

  Proposal { name, needs, targets, minimum }
}

pub fn partner(
  name: Str,
  share: Share,
  take proposals: List<Proposal>,
  carried: Int = 0,
  overshoot: Int? = none,
) -> Partner {
  Partner { name, share, proposals, carried_minutes: carried, overshoot_percent: overshoot }
}
