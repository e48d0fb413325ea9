// Positions and areas on the sky, in degrees.

pub module

pub type RightAscension = F64 where 0.0 <= it <= 360.0, "must be from 0 to 360 degrees"
pub type Declination = F64 where -90.0 <= it <= 90.0, "must be from -90 to 90 degrees"

pub data Position { ra: RightAscension, dec: Declination }

// An area has its `from` edges but not its `to` edges, so that neighbors share no position. The
// exception is the north pole, which has no neighbor above it. If `ra_from` is the larger, the area
// runs on through 0. An edge that's left out is the edge of the sky.
pub data Area {
  ra_from: RightAscension = 0.0,
  ra_to: RightAscension = 360.0,
  dec_from: Declination = -90.0,
  dec_to: Declination = 90.0,
}

pub fn Area.contains(self, position: Position) -> Bool {
  claim result == (is_within_ra(position.ra, self) and is_within_dec(position.dec, self))

  @has_ra(position.ra) and @has_dec(position.dec)
}

// The other claims rely on `contains`, so these two say what it means without using its code.
spec fn is_within_ra(ra: F64, area: Area) -> Bool {
  if ra == 360.0 {
    // This is 0, so the area has to start there or run through it.
    area.ra_to > 0.0 and (area.ra_from == 0.0 or area.ra_from > area.ra_to)
  } else if area.ra_from > area.ra_to {
    not (area.ra_to <= ra < area.ra_from)
  } else {
    area.ra_from <= ra < area.ra_to
  }
}

spec fn is_within_dec(dec: F64, area: Area) -> Bool {
  if dec == 90.0 { area.dec_from < area.dec_to == 90.0 } else { area.dec_from <= dec < area.dec_to }
}

// However the sky is cut into regions, no target falls between them or is in two of them.
pub proof fn cuts_lose_no_position(area: Area, cut: Position, position: Position) {
  spec west = Area { ..area, ra_to: cut.ra }
  spec east = Area { ..area, ra_from: cut.ra }
  spec south = Area { ..area, dec_to: cut.dec }
  spec north = Area { ..area, dec_from: cut.dec }

  claim Area {}.contains(position)
  claim if area.contains(cut) { is_split(area, south, north, position) }

  // From 0 to 360 is the whole circle, so that one isn't a cut.
  claim if area.contains(cut) and not (area.ra_from == 0.0 and cut.ra == 360.0) {
    is_split(area, west, east, position)
  }
}

spec fn is_split(whole: Area, a: Area, b: Area, position: Position) -> Bool {
  whole.contains(position) == (a.contains(position) or b.contains(position))
    and not (a.contains(position) and b.contains(position))
}

pub fn Area.is_empty(self) -> Bool {
  claim result == not @contains(Position { ra: @ra_from, dec: @dec_from })
  claim every position: Position { not (result and @contains(position)) }

  @dec_from >= @dec_to or not @has_ra(@ra_from)
}

// Two ranges overlap when one of them starts inside the other, on a line or on a circle.
pub fn Area.overlaps(self, other: Area) -> Bool {
  // They share a position, which is at one of their western edges and one of their southern ones.
  claim result == [@ra_from, other.ra_from].any(
    ra => [@dec_from, other.dec_from].any(
      dec => @contains(Position { ra, dec }) and other.contains(Position { ra, dec })
    )
  )

  not @is_empty()
    and not other.is_empty()
    and (@has_ra(other.ra_from) or other.has_ra(@ra_from))
    and (@has_dec(other.dec_from) or other.has_dec(@dec_from))
}

// No position is in two areas unless they're found to overlap.
pub proof fn overlaps_are_found(a: Area, b: Area, position: Position) {
  claim if a.contains(position) and b.contains(position) { a.overlaps(b) }
}

fn Area.has_ra(self, ra: RightAscension) -> Bool {
  angle = if ra == 360.0 { 0.0 } else { ra }
  if @ra_from <= @ra_to { @ra_from <= angle < @ra_to } else { angle >= @ra_from or angle < @ra_to }
}

fn Area.has_dec(self, dec: Declination) -> Bool {
  @dec_from <= dec and (dec < @dec_to or (@dec_to == 90.0 and @dec_from < 90.0))
}
