// Splits whole minutes in proportion to shares. Decimal's `split_by_weights` gives the same parts,
// but doesn't claim who gets the odd minutes, and can't be called under `must not panic`.

must not panic

import ./semester { Share }

// A part's place in the queue for odd minutes: how far it's over its exact share, which is 0 or
// less once it's rounded down, and then its index. The first is scaled by the total of the shares.
type Place = (i128, Int)

// Rounds each part down, and gives the odd minutes to those that lost the most by it, or to the
// earlier of two that lost the same.
pub fn split(minutes: Int, shares: [Share]) -> List<Int> {
  require minutes >= 0, shares.size > 0
  claim result.sum() == minutes and is_fair_split(result, minutes, shares)

  whole = shares.sum(share => i128(share.units))
  prove whole == all_units(shares)
  var parts = List<Int>(), places = List<Place>(), odd = minutes
  for index, share in shares {
    invariant every i in 0..index {
      0 <= parts[i] <= minutes
        and places[i].1 == i
        and -whole < places[i].0 <= 0
        and places[i].0 == parts[i] * whole - minutes * shares[i].units
    }

    invariant places.sum(place => place.0)
      == parts.sum() * whole - minutes * all_units(shares[..index])
    invariant 0 <= odd <= minutes

    exact = i128(minutes) * i128(share.units)
    part = Int(exact / whole)
    parts.push(part)
    places.push((-(exact % whole), index))
    odd -= part
  }

  proof losses_bound_odd_minutes(places, whole, odd)
  queue = places.sorted()
  first_to_miss = queue[odd]
  proof comes_after(places, queue, odd)
  spec rounded_down = parts
  for index, place in places {
    invariant parts.sum()
      == rounded_down.sum() + places[..index].count(each => each < first_to_miss)

    if place < first_to_miss { parts[index] += 1 }
  }

  parts
}

pub spec fn is_fair_split(parts: [Int], minutes: Int, shares: [Share]) -> Bool {
  are_near_shares(parts, minutes, shares) and are_odd_minutes_fair(parts, minutes, shares)
}

// Each part is less than a minute away from its exact share.
spec fn are_near_shares(parts: [Int], minutes: Int, shares: [Share]) -> Bool {
  whole = all_units(shares)
  parts.size == shares.size and every i, part in parts {
    (part - 1) * whole < minutes * shares[i].units < (part + 1) * whole
  }
}

// Without its last minute, any part would be owed more than any other is, or as much and come
// first.
spec fn are_odd_minutes_fair(parts: [Int], minutes: Int, shares: [Share]) -> Bool {
  whole = all_units(shares)
  parts.size == shares.size and every from in 0..parts.size {
    every to in 0..parts.size {
      owed_from = minutes * shares[from].units - (parts[from] - 1) * whole
      owed_to = minutes * shares[to].units - parts[to] * whole
      owed_from > owed_to or (owed_from == owed_to and from < to)
    }
  }
}

spec fn all_units(shares: [Share]) -> Int { shares.sum(share => share.units) }

// Each part lost less than a minute, so there are no more odd minutes than parts that lost some.
proof fn losses_bound_odd_minutes(places: [Place], whole: Int, odd: Int) {
  require whole > 0, places.size > 0, places.sum(place => place.0) == -odd * whole
  require every place in places { -whole < place.0 <= 0 }
  claim odd < places.size and odd <= places.count(place => place.0 < 0)

  sum_le(places, place => if place.0 < 0 { -whole } else { 0 }, place => place.0)
}

// No two places are equal, so exactly `at` of them come before the one that's sorted there.
proof fn comes_after(places: [Place], queue: [Place], at: Int) {
  require 0 <= at < queue.size, is_permutation(places, queue), queue.is_sorted()
  require every i, place in places { place.1 == i }
  claim places.count(place => place < queue[at]) == at
  claim if at <= places.count(place => place.0 < 0) {
    every place in places {
      if place < queue[at] { place.0 < 0 }
    }
  }

  permutation_distinct(places, queue, place => place.1)
  prove queue.count(place => place < queue[at]) == at
}
