// Decides which tires are due at the shop, and why.
import time { Date }
import ./episodes
import ./placards { Placard, Placards }
import ./reading { Place }
import ./survey { Tire }

pub table Reason | words: Str {
  low            | "LOW"
  leaking        | "leaking"
  unproven       | "repair unproven"
  silent         | "silent"
}

// A tire, as it was when it was last heard.
pub data Item {
  sensor: Text,
  place: Place,
  heard: Date,
  pressure: Int,  // pascals at 20 °C
  placard: Placard,
  reasons: List<Reason>,
}

pub data NoPlacard { place: Place }

const most_quiet_days = 7

pub fn find_due(tires: [Tire], placards: Placards) -> List<Item> {
  end = tires.map(tire => tire.last_stay().to).max() else panic("there are readings")
  var items = List<Item>()
  for tire in tires {
    place = tire.last_stay().place.value
    placard = placards.find(place) else fail NoPlacard { place }
    item = assess(tire, placard, time.date(end))
    if not item.reasons.is_empty() { items.push(item) }
  }

  items
}

// The lowest pressure that isn't low. It's rounded down, since pressures in psi are rounded too,
// and one of just 80% could otherwise fall short.
fn low_mark(placard: Placard) -> Int { 4 * placard / 5 }

fn assess(tire: Tire, placard: Placard, last_date: Date) -> Item {
  stay = tire.last_stay()
  heard = time.date(stay.to)
  pressure = tire.last_sample().adjusted_pressure()
  open = episodes.find_episodes(tire.findings).last_where(it => it.closed_by is none)
  var reasons = List<Reason>()
  if pressure < low_mark(placard) { reasons.push(:low) }
  if open is some(episode) {
    is_repaired = tire.findings[episode.last + 1..].any(it => it.stretch.is_repaired())
    reasons.push(if is_repaired { :unproven } else { :leaking })
  }

  if time.days_between(heard, last_date) > most_quiet_days { reasons.push(:silent) }
  Item { sensor: tire.sensor, place: stay.place.value, heard, pressure, placard, reasons }
}
