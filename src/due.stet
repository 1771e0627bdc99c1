// Decides which tires are due at the shop, and why.
import time { Date }
import ./episodes { Episode }
import ./fleet
import ./placards { Placard, Placards }
import ./reading { Place, day }
import ./survey { Tire }

pub table Reason | words: Str {
  low            | "LOW"
  leaking        | "leaking"
  unproven       | "repair unproven"
  silent         | "silent"
  replaced       | "replaced, episode still open"
}

pub type Urgency = low | low_by(Date) | undated | replaced

// A tire, as it was when it was last heard.
pub data Item {
  sensor: Text,
  place: Place,
  heard: Date,
  pressure: Int,  // pascals at 20 °C
  placard: Placard,
  reasons: List<Reason>,
  urgency: Urgency,
}

pub data NoPlacard { place: Place }

const most_quiet_days = 7

pub fn find_due(tires: [Tire], placards: Placards) -> List<Item> {
  end = tires.map(tire => tire.last_stay().to).max() else panic("there are readings")
  newcomers = latest_newcomers(tires)
  var items = List<Item>()
  for tire in tires {
    stay = tire.last_stay()
    place = stay.place.value
    placard = placards.find(place) else fail NoPlacard { place }
    is_replaced = newcomers.get(place) is some(came) and came > stay.to
    item = assess(tire, placard, time.date(end), is_replaced)
    if not item.reasons.is_empty() { items.push(item) }
  }

  in_booking_order(items)
}

// The most urgent come first, and each brings the rest of its vehicle's, so one visit covers them.
fn in_booking_order(take items: List<Item>) -> List<Item> {
  items.sort_by(it => (it.rank(), it.place.vehicle[..], it.place.wheel[..], it.sensor[..]))
  items.group_by(it => it.place.vehicle).values().flat_map(visit => visit)
}

fn Item.rank(self) -> (Int, F64) {
  match @urgency {
    :low => (0, F64(@pressure) / F64(@placard))
    :low_by(date) => (1, F64(date.day_number()))
    :undated => (2, 0.0)
    :replaced => (3, 0.0)
  }
}

// For each wheel, the last time that a sensor new to its vehicle first appeared on it.
fn latest_newcomers(tires: [Tire]) -> Map<Place, Moment> {
  var latest = Map<Place, Moment>()
  for stay in tires.flat_map(tire => fleet.first_stays(tire.stays)) {
    edit came = latest.get_or_insert(stay.place.value, stay.from)
    came = max(came, stay.from)
  }

  latest
}

// The lowest pressure that isn't low. It's rounded down, since pressures in psi are rounded too,
// and one of just 80% could otherwise fall short.
fn low_mark(placard: Placard) -> Int { 4 * placard / 5 }

fn assess(tire: Tire, placard: Placard, last_date: Date, is_replaced: Bool) -> Item {
  stay = tire.last_stay()
  heard = time.date(stay.to)
  pressure = tire.last_sample().adjusted_pressure()
  open = episodes.find_episodes(tire.findings).last_where(it => it.closed_by is none)
  var reasons = List<Reason>()
  if pressure < low_mark(placard) { reasons.push(:low) }
  if open is some(episode) {
    is_repaired = tire.findings[episode.last + 1..].any(it => it.stretch.is_repaired())
    reasons.push(if is_repaired { :unproven } else { :leaking })
  }

  if time.days_between(heard, last_date) > most_quiet_days { reasons.push(:silent) }
  if is_replaced {
    reasons = if open is none { [] } else { [:replaced] }
  }

  urgency: Urgency = if is_replaced {
    :replaced
  } else if reasons.has(:low) {
    :low
  } else if open is some(episode) and reasons.has(:leaking) {
    :low_by(date_reaching(low_mark(placard), tire, episode))
  } else {
    :undated
  }

  Item { sensor: tire.sensor, place: stay.place.value, heard, pressure, placard, reasons, urgency }
}

// Follows a straight line down from the last sample. The time is rounded to a second, so that the
// last digits of a rate can't move a midnight into the day before.
fn date_reaching(pressure: Int, tire: Tire, episode: Episode) -> Date {
  courses = episode.courses(tire.findings)
  rate = max(episodes.average_rate(courses), courses[courses.size - 1].rate)
  sample = tire.last_sample()
  days = F64(sample.adjusted_pressure() - pressure) / rate
  seconds = (days * F64(day.seconds())).round().to_int() else panic("a leak loses air")
  time.date(sample.time + Duration.from_seconds(seconds))
}
