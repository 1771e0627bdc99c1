// Decides which tires are due at the shop, and why.
import time { Date }
import ./episodes { Episode }
import ./fleet
import ./placards { Placard, Placards }
import ./reading { Place, day }
import ./tires { Tire }

pub table Reason | words: Str {
  low            | "LOW"
  leaking        | "leaking"
  unproven       | "repair unproven"
  silent         | "silent"
  replaced       | "replaced, episode still open"
}

pub type Urgency = low | low_by(Date) | undated | replaced

// A tire, as it was when it was last heard.
pub data Item {
  sensor: Text,
  place: Place,
  heard: Date,
  pressure: Int,  // pascals at 20 °C
  placard: Placard,
  reasons: List<Reason>,
  urgency: Urgency,
}

pub data NoPlacard { place: Place }

const most_quiet_days = 7

spec fn has_open_episode(tire: Tire) -> Bool {
  any episode in episodes.find_episodes(tire.findings) { episode.closed_by is none }
}

// Its last sample is under 80% of the placard, by a pascal or more.
spec fn is_low(tire: Tire, placard: Int) -> Bool {
  tire.samples().last() is some(sample) and 100 * (sample.air() - 101_325 + 1) <= 80 * placard
}

spec fn is_silent(tire: Tire, tires: [Tire]) -> Bool {
  tire.stays.last() is some(stay) and any other in tires {
    other.stays.last() is some(later)
      and time.date(later.to).day_number() - time.date(stay.to).day_number() > 7
  }
}

spec fn has_newcomer_after(tires: [Tire], place: Place, heard: Moment) -> Bool {
  any other in tires {
    any at, stay in other.stays {
      stay.place.value == place and stay.from > heard and fleet.is_new_to_vehicle(other.stays, at)
    }
  }
}

spec fn is_due(tire: Tire, tires: [Tire], placards: Placards) -> Bool {
  opaque

  has_open_episode(tire)
    or (tire.stays.last() is some(stay)
      and not has_newcomer_after(tires, stay.place.value, stay.to)
      and (is_silent(tire, tires)
        or (placards.find(stay.place.value) is some(placard) and is_low(tire, placard))))
}

pub fn find_due(tires: [Tire], placards: Placards) -> List<Item> {
  claim fails == any tire in tires {
    tire.stays.last() is some(stay) and placards.find(stay.place.value) is none
  }

  // Every tire with an open episode is listed, and so is every low or silent one that wasn't
  // replaced.
  claim if succeeds {
    every tire in tires {
      if is_due(tire, tires, placards) {
        any item in result { item.sensor == tire.sensor }
      }
    }
  }

  // No other tire is.
  claim if succeeds {
    every item in result {
      any tire in tires { item.sensor == tire.sensor and is_due(tire, tires, placards) }
    }
  }

  // The shop is never left unaware of a tire whose latest stretch leaks.
  claim if succeeds {
    every tire in tires {
      if tire.findings.last()?.leak is not none {
        any item in result { item.sensor == tire.sensor }
      }
    }
  }

  end = last_date_of(tires)
  newcomers = latest_newcomers(tires)
  var items = List<Item>()
  for at, tire in tires {
    invariant every done in tires[..at] {
      if is_due(done, tires, placards) or done.findings.last()?.leak is not none {
        any item in items { item.sensor == done.sensor }
      }
    }

    stay = tire.last_stay()
    place = stay.place.value
    placard = placards.find(place) else fail NoPlacard { place }
    is_replaced = newcomers.get(place) is some(came) and came > stay.to
    item = assess(tire, placard, end, is_replaced)
    prove item.reasons.is_empty() == not is_due(tire, tires, placards)
    if not item.reasons.is_empty() { items.push(item) }
  }

  in_booking_order(items)
}

fn last_date_of(tires: [Tire]) -> Date {
  claim every tire in tires {
    tire.stays.last() is some(stay) and time.date(stay.to).day_number() <= result.day_number()
  }

  claim any tire in tires {
    tire.stays.last() is some(stay) and time.date(stay.to) == result
  }

  dates = tires.map(tire => time.date(tire.last_stay().to))
  dates.max_by(date => date.day_number()) else panic("there are readings")
}

// The most urgent come first, and each brings the rest of its vehicle's, so one visit covers them.
fn in_booking_order(take items: List<Item>) -> List<Item> {
  claim every item in old items { result.has(item) }
  claim every item in result { (old items).has(item) }

  items.sort_by(it => (it.rank(), it.place.vehicle[..], it.place.wheel[..], it.sensor[..]))
  visits = items.group_by(it => it.place.vehicle)
  prove every item in items {
    visits.get(item.place.vehicle) is some(visit) and visit.has(item)
  }

  prove every item in items {
    any visit in visits.values() { visit.has(item) }
  }

  prove every visit in visits.values() {
    every item in visit { items.has(item) }
  }

  visits.values().flat_map(visit => visit)
}

fn Item.rank(self) -> (Int, F64) {
  match @urgency {
    :low => (0, F64(@pressure) / F64(@placard))
    :low_by(date) => (1, F64(date.day_number()))
    :undated => (2, 0.0)
    :replaced => (3, 0.0)
  }
}

// For each wheel, the last time that a sensor new to its vehicle first appeared on it.
fn latest_newcomers(tires: [Tire]) -> Map<Place, Moment> {
  claim every place: Place {
    every heard: Moment {
      (result.get(place) is some(came) and came > heard) == has_newcomer_after(tires, place, heard)
    }
  }

  firsts = tires.flat_map(tire => fleet.first_stays(tire.stays))
  prove every tire in tires {
    every at, stay in tire.stays {
      if fleet.is_new_to_vehicle(tire.stays, at) { firsts.has(stay) }
    }
  }

  prove every first in firsts {
    any tire in tires {
      any at, stay in tire.stays { stay == first and fleet.is_new_to_vehicle(tire.stays, at) }
    }
  }

  var latest = Map<Place, Moment>()
  for at, stay in firsts {
    invariant every it in firsts[..at] {
      latest.get(it.place.value) is some(came) and came >= it.from
    }

    invariant every place, came in latest {
      any it in firsts { it.place.value == place and it.from == came }
    }

    edit came = latest.get_or_insert(stay.place.value, stay.from)
    came = max(came, stay.from)
  }

  latest
}

// The lowest pressure that isn't low. It's rounded down, since pressures in psi are rounded too,
// and one of just 80% could otherwise fall short.
fn low_mark(placard: Placard) -> Int { 4 * placard / 5 }

fn assess(tire: Tire, placard: Placard, last_date: Date, is_replaced: Bool) -> Item {
  claim result.sensor == tire.sensor
  claim if tire.findings.last()?.leak is not none { not result.reasons.is_empty() }
  claim result.reasons.is_empty()
    == not (has_open_episode(tire)
      or (not is_replaced
        and (is_low(tire, placard)
          or last_date.day_number() - time.date(tire.last_stay().to).day_number() > 7)))

  stay = tire.last_stay()
  heard = time.date(stay.to)
  pressure = tire.last_sample().adjusted_pressure()
  open = episodes.find_episodes(tire.findings).last_where(it => it.closed_by is none)
  var reasons = List<Reason>()
  if pressure < low_mark(placard) { reasons.push(:low) }
  if open is some(episode) {
    is_repaired = tire.findings[episode.last + 1..].any(it => it.stretch.is_repaired())
    reasons.push(if is_repaired { :unproven } else { :leaking })
  }

  if time.days_between(heard, last_date) > most_quiet_days { reasons.push(:silent) }
  if is_replaced {
    reasons = if open is none { [] } else { [:replaced] }
  }

  urgency: Urgency = if is_replaced {
    :replaced
  } else if reasons.has(:low) {
    :low
  } else if open is some(episode) and reasons.has(:leaking) {
    :low_by(date_reaching(low_mark(placard), tire, episode))
  } else {
    :undated
  }

  Item { sensor: tire.sensor, place: stay.place.value, heard, pressure, placard, reasons, urgency }
}

// Follows a straight line down from the last sample. The time is rounded to a second, so that the
// last digits of a rate can't move a midnight into the day before.
fn date_reaching(pressure: Int, tire: Tire, episode: Episode) -> Date {
  courses = episode.courses(tire.findings)
  rate = max(episodes.average_rate(courses), courses[courses.size - 1].rate)
  sample = tire.last_sample()
  days = F64(sample.adjusted_pressure() - pressure) / rate
  seconds = (days * F64(day.seconds())).round().to_int() else panic("a leak loses air")
  time.date(sample.time + Duration.from_seconds(seconds))
}
