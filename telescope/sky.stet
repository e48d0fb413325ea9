// Positions and areas on the sky, in degrees.

pub module

pub type RightAscension = F64 where 0.0 <= it <= 360.0, "must be from 0 to 360 degrees"
pub type Declination = F64 where -90.0 <= it <= 90.0, "must be from -90 to 90 degrees"

pub data Position { ra: RightAscension, dec: Declination }

// An area has its `from` edges but not its `to` edges, so that neighbors share no position. The
// exception is the north pole, which has no neighbor above it. If `ra_from` is the larger, the area
// runs on through 0. An edge that's left out is the edge of the sky.
pub data Area {
  ra_from: RightAscension = 0.0,
  ra_to: RightAscension = 360.0,
  dec_from: Declination = -90.0,
  dec_to: Declination = 90.0,
}

pub fn Area.contains(self, position: Position) -> Bool {
  @has_ra(position.ra) and @has_dec(position.dec)
}

pub fn Area.is_empty(self) -> Bool { @dec_from >= @dec_to or not @has_ra(@ra_from) }

// Two ranges overlap when one of them starts inside the other, on a line or on a circle.
pub fn Area.overlaps(self, other: Area) -> Bool {
  not @is_empty()
    and not other.is_empty()
    and (@has_ra(other.ra_from) or other.has_ra(@ra_from))
    and (@has_dec(other.dec_from) or other.has_dec(@dec_from))
}

// No position is in two areas unless they're found to overlap.
pub proof fn overlaps_are_found(a: Area, b: Area, position: Position) {
  claim if a.contains(position) and b.contains(position) { a.overlaps(b) }
}

fn Area.has_ra(self, ra: RightAscension) -> Bool {
  angle = if ra == 360.0 { 0.0 } else { ra }
  if @ra_from <= @ra_to { @ra_from <= angle < @ra_to } else { angle >= @ra_from or angle < @ra_to }
}

fn Area.has_dec(self, dec: Declination) -> Bool {
  @dec_from <= dec and (dec < @dec_to or (@dec_to == 90.0 and @dec_from < 90.0))
}
