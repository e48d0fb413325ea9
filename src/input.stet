// Reads a semester from JSON, where time is in hours.
import json { Json }
import telescope/budget { Budget, max_items }
import telescope/conditions { Conditions, Moon, Seeing }
import telescope/hours { Hours, minutes_down, minutes_up }
import telescope/semester { Partner, Proposal, Region, Semester, Share, Target }
import telescope/sky { Area, Declination, Position, RightAscension }
import ./figures { BlockEntry, CarriedEntry, OvershootEntry }
import ./shares { read_share }

data SemesterEntry is Json {
  overshoot_percent: OvershootEntry?,
  block_minutes: BlockEntry?,
  regions: List<RegionEntry>,
  partners: List<PartnerEntry>,
} where regions.size <= max_items

data RegionEntry {
  name: Text,
  ra_from: RightAscension = 0.0,
  ra_to: RightAscension = 360.0,
  dec_from: Declination = -90.0,
  dec_to: Declination = 90.0,
  hours: ByMoon,
}

data ByMoon {
  bright: BySeeing = BySeeing {},
  gray: BySeeing = BySeeing {},
  dark: BySeeing = BySeeing {},
}

data BySeeing { poor: Hours = 0.0, average: Hours = 0.0, steady: Hours = 0.0 }

data PartnerEntry {
  name: Text,
  share: json.RawJson,  // It isn't checked until `to_partners` reads it.
  carried_minutes: CarriedEntry = 0,
  overshoot_percent: OvershootEntry?,
  proposals: List<ProposalEntry>,
}

data ProposalEntry {
  name: Text,
  moon: Moon,
  seeing: Seeing,
  minimum_hours: Hours?,
  targets: List<TargetEntry>,
} where targets.size <= max_items

data TargetEntry { name: Text, ra: RightAscension, dec: Declination, hours: Hours }

// It's strict, since a misspelled "minimum_hours" or "dark" would quietly change who gets time.
pub fn read_semester(source: [u8]) -> Semester fails json.Error {
  entry = json.decode_strict<SemesterEntry>(source)
  Semester {
    regions: entry.regions.map(to_region),
    partners: to_partners(entry.partners),
    overshoot_percent: entry.overshoot_percent.map(percent => Int(percent)),
    block_minutes: entry.block_minutes.map(minutes => Int(minutes)),
  }
}

fn to_region(entry: RegionEntry) -> Region {
  RegionEntry { name, ra_from, ra_to, dec_from, dec_to, hours: by_moon } = entry
  Region {
    name,
    area: Area { ra_from, ra_to, dec_from, dec_to },
    available: Budget.of(Conditions.all.map(each => (each, minutes_down(by_moon.at(each))))),
  }
}

fn ByMoon.at(self, wanted: Conditions) -> Hours {
  by_seeing = match wanted.moon {
    :bright => @bright
    :gray => @gray
    :dark => @dark
  }

  match wanted.seeing {
    :poor => by_seeing.poor
    :average => by_seeing.average
    :steady => by_seeing.steady
  }
}

// The shares are only read here, once every other field in the file has been checked. So if a file
// has a wrong share and another wrong field, it's the other that's reported.
fn to_partners(entries: [PartnerEntry]) -> List<Partner> fails json.Error {
  List.filled_by(entries.size, index => {
    share = read_share(entries[index].share) catch e { fail placed(e, "partners[{index}].share") }
    to_partner(entries[index], share)
  })
}

// A value that's read by itself doesn't know where it was in the file, so its error has to be told.
fn placed(error: json.Error, place: LogLine) -> json.Error {
  json.Error { path: "{place}", reason: error.reason }.with_logged_path(place)
}

fn to_partner(entry: PartnerEntry, share: Share) -> Partner {
  Partner {
    name: entry.name,
    share,
    proposals: entry.proposals.map(to_proposal),
    carried_minutes: Int(entry.carried_minutes),
    overshoot_percent: entry.overshoot_percent.map(percent => Int(percent)),
  }
}

fn to_proposal(entry: ProposalEntry) -> Proposal {
  Proposal {
    name: entry.name,
    needs: Conditions.with_both(entry.moon, entry.seeing),
    targets: entry.targets.map(to_target),
    minimum: entry.minimum_hours.map(minutes_up),
  }
}

fn to_target(entry: TargetEntry) -> Target {
  Target {
    name: entry.name,
    position: Position { ra: entry.ra, dec: entry.dec },
    minutes: minutes_up(entry.hours),
  }
}
