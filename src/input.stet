// Reads a semester from JSON, where time is in hours.
import json { Json }
import telescope/budget { Budget, max_items }
import telescope/conditions { Conditions, Moon, Seeing }
import telescope/hours { Hours, minutes_down, minutes_up }
import telescope/semester { Partner, Proposal, Region, Semester, Share, Target, Weight }
import telescope/sky { Area, Declination, Position, RightAscension }
import ./figures { BlockEntry, CarriedEntry, OvershootEntry }

data SemesterEntry is Json {
  overshoot_percent: OvershootEntry?,
  block_minutes: BlockEntry?,
  regions: List<RegionEntry>,
  partners: List<PartnerEntry>,
} where regions.size <= max_items

data RegionEntry {
  name: Text,
  ra_from: RightAscension = 0.0,
  ra_to: RightAscension = 360.0,
  dec_from: Declination = -90.0,
  dec_to: Declination = 90.0,
  hours: ByMoon,
}

data ByMoon {
  bright: BySeeing = BySeeing {},
  gray: BySeeing = BySeeing {},
  dark: BySeeing = BySeeing {},
}

data BySeeing { poor: Hours = 0.0, average: Hours = 0.0, steady: Hours = 0.0 }

data PartnerEntry {
  name: Text,
  share: json.RawJson,  // A Share would refuse a long number, and an F64 would change a large one.
  carried_minutes: CarriedEntry = 0,
  overshoot_percent: OvershootEntry?,
  proposals: List<ProposalEntry>,
}

data ProposalEntry {
  name: Text,
  moon: Moon,
  seeing: Seeing,
  minimum_hours: Hours?,
  targets: List<TargetEntry>,
} where targets.size <= max_items

data TargetEntry { name: Text, ra: RightAscension, dec: Declination, hours: Hours }

// It's strict, since a misspelled "minimum_hours" or "dark" would quietly change who gets time.
pub fn read_semester(source: [u8]) -> Semester fails json.Error {
  entry = json.decode_strict<SemesterEntry>(source)
  Semester {
    regions: entry.regions.map(to_region),
    partners: List.filled_by(
      entry.partners.size,
      index => to_partner(entry.partners[index], index),
    ),
    overshoot_percent: entry.overshoot_percent.map(percent => Int(percent)),
    block_minutes: entry.block_minutes.map(minutes => Int(minutes)),
  }
}

fn to_region(entry: RegionEntry) -> Region {
  RegionEntry { name, ra_from, ra_to, dec_from, dec_to, hours: by_moon } = entry
  Region {
    name,
    area: Area { ra_from, ra_to, dec_from, dec_to },
    available: Budget.of(Conditions.all.map(each => (each, minutes_down(by_moon.at(each))))),
  }
}

fn ByMoon.at(self, wanted: Conditions) -> Hours {
  by_seeing = match wanted.moon {
    :bright => @bright
    :gray => @gray
    :dark => @dark
  }

  match wanted.seeing {
    :poor => by_seeing.poor
    :average => by_seeing.average
    :steady => by_seeing.steady
  }
}

fn to_partner(entry: PartnerEntry, index: Int) -> Partner {
  Partner {
    name: entry.name,
    share: to_share(entry.share, "partners[{index}].share"),
    proposals: entry.proposals.map(to_proposal),
    carried_minutes: Int(entry.carried_minutes),
    overshoot_percent: entry.overshoot_percent.map(percent => Int(percent)),
  }
}

// Only a share that can't be read exactly is rounded. If it can't be rounded either, it's refused.
fn to_share(written: json.RawJson, place: LogLine) -> Share {
  written.decode<Share>() catch e {
    rounded_share(written.text())
      else fail json.Error { path: "{place}", reason: e.reason }.with_logged_path(place)
  }
}

// Rounding could distort a share under the first of these, and would take one from the second on
// past the largest. They aren't floats, which can't tell the largest share from one just above it.
const least_rounded = json.Number.of("0.001") else panic("it's a number")
const too_large = json.Number.of("9223372036854.7758075") else panic("it's a number")

// Reads a share with over six decimal places, such as a script's 33.333333333333336, to the nearest
// millionth. Like any other share, it may be in quotes if it has no exponent.
fn rounded_share(written: Str) -> Share? {
  digits = json.unquote(written) else written
  if digits != written and digits.lower_ascii().has('e') { return none }
  number = try json.Number.of(digits)
  if (try number.compare(least_rounded)) < 0 or (try number.compare(too_large)) >= 0 { return none }
  Share.of(try Weight.from_float(try number.float(), :half_up))
}

fn to_proposal(entry: ProposalEntry) -> Proposal {
  Proposal {
    name: entry.name,
    needs: Conditions.with_both(entry.moon, entry.seeing),
    targets: entry.targets.map(to_target),
    minimum: entry.minimum_hours.map(minutes_up),
  }
}

fn to_target(entry: TargetEntry) -> Target {
  Target {
    name: entry.name,
    position: Position { ra: entry.ra, dec: entry.dec },
    minutes: minutes_up(entry.hours),
  }
}
