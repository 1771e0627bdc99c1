// Files each reading under its sensor, so that a tire's history follows it from wheel to wheel.
import ./reading { Place, Reading, day, in_order }

pub type Fleet { pub readonly by_sensor: Map<Text, List<Reading>> }

pub fn Fleet.new() -> Fleet { Fleet { by_sensor: Map() } }

pub spec fn Fleet.filed_under(self, sensor: Str) -> [Reading] {
  if @by_sensor.get(sensor) is some(readings) { readings } else { [] }
}

pub fn Fleet.add(edit self, sensor: Str, take reading: Reading) {
  // Whichever wheel it came from, a reading joins its own sensor's, and no other's.
  claim @filed_under(sensor) == (old self).filed_under(sensor) + [old reading]
  claim every other: Text {
    other == sensor or @by_sensor.get(other) == (old @by_sensor).get(other)
  }

  @by_sensor.get_or_insert(sensor, []).push(reading)
}

pub fn Fleet.sensors(self) -> List<Text> {
  claim every sensor: Text { result.has(sensor) == @by_sensor.has(sensor) }
  claim every at in 1..result.size { result[at - 1] < result[at] }

  @by_sensor.keys().sorted()
}

// Returns a sensor's readings in order of time, without repeats.
pub fn Fleet.history(self, sensor: Str) -> List<Reading> {
  claim every reading in @filed_under(sensor) { result.has(reading) }
  claim every reading in result { @filed_under(sensor).has(reading) }
  claim in_order(result)
  claim if result.last() is some(last) {
    every at in 1..result.size {
      sort_key(result[at - 1], last.time) < sort_key(result[at], last.time)
    }
  }

  // No reading can hide a loss by sharing its time with the last.
  claim if result.last() is some(last) {
    every it in @filed_under(sensor) { it.time < last.time or last.air() <= it.air() }
  }

  filed = @by_sensor.get(sensor) else return []
  end = filed.map(it => it.time).max() else return []

  var readings = filed.sorted_by(it => sort_key(it, end))
  readings.dedup()
  readings
}

// Of the readings at a sensor's last time, only the one with the least air counts, so that a fuller
// one can't hide a blowout. This key sorts it last, and `without_last_ties` then drops the others.
// `end` is that time. The key has every field, so that the order of the rows can't matter.
fn sort_key(it: Reading, end: Moment) -> (Moment, Int, Str, Str, Int, Int, Int) {
  lack = if it.time == end { -it.air() } else { 0 }
  (it.time, lack, it.place.vehicle[..], it.place.wheel[..], it.pressure, it.temperature, it.warmth)
}

// Of the readings at a history's last time, keeps just the one that `sort_key` put last.
pub fn without_last_ties(history: [Reading]) -> List<Reading> {
  claim every it in result { history.has(it) }
  claim every heard in history {
    any it in result { it.time == heard.time }
  }

  claim if in_order(history) { in_order(result) }
  claim every it in result {
    history.last() is some(last) and (it.time != last.time or it == last)
  }

  last = history.last() else return []
  history.filter(it => it.time != last.time) + [last]
}

// A history is the same in whatever order its readings were filed, and however often each was.
pub proof fn filing_order_is_ignored(one: Fleet, other: Fleet, sensor: Str) {
  require every it in one.filed_under(sensor) { other.filed_under(sensor).has(it) }
  require every it in other.filed_under(sensor) { one.filed_under(sensor).has(it) }
  claim one.history(sensor) == other.history(sensor)

  spec (ours, theirs) = (one.history(sensor), other.history(sensor))
  if ours.last() is some(last) and theirs.last() is some(their_last) {
    prove theirs.has(last) and ours.has(their_last)
    prove last.time == their_last.time
    same_members_sorted(ours, theirs, (a, b) => sort_key(a, last.time) < sort_key(b, last.time))
  }
}

// The time that a sensor spent on one wheel, from its first reading there to its last.
pub data Stay { place: Frozen<Place>, from: Moment, to: Moment }

pub fn stays(history: [Reading]) -> List<Stay> {
  history.chunks_by(reading => reading.place).map(run => {
    Stay { place: run[0].place, from: run[0].time, to: run[run.size - 1].time }
  })
}

pub spec fn is_new_to_vehicle(route: [Stay], at: Int) -> Bool {
  0 <= at < route.size
    and every earlier in 0..at { route[earlier].place.vehicle != route[at].place.vehicle }
}

// Returns the stays with which a sensor first came to each of its vehicles.
pub fn first_stays(route: [Stay]) -> List<Stay> {
  claim every at, stay in route {
    if is_new_to_vehicle(route, at) { result.has(stay) }
  }

  claim every first in result {
    any at, stay in route { stay == first and is_new_to_vehicle(route, at) }
  }

  var firsts = List<Stay>(), vehicles = Set<Text>()
  for at, stay in route {
    invariant every vehicle in vehicles {
      any it in route[..at] { it.place.vehicle == vehicle }
    }

    if vehicles.has(stay.place.vehicle) { continue }
    vehicles.add(stay.place.vehicle)
    firsts.push(stay)
  }

  firsts
}

// Returns two vehicles that seem to use the same id for different sensors. A tire may be lent for a
// day, but it isn't lent and returned again and again.
pub fn rival_vehicles(history: [Reading]) -> (Text, Text)? {
  runs = history.chunks_by(reading => reading.place.vehicle[..])
  var last_heard = Map<Text, Moment>(), quick_returns = 0
  for at, run in runs {
    vehicle = run[0].place.vehicle
    if last_heard.get(vehicle) is some(left) and run[0].time - left <= day { quick_returns += 1 }
    if quick_returns == 4 { return (runs[at - 1][0].place.vehicle, vehicle) }
    last_heard[vehicle] = run[run.size - 1].time
  }

  none
}

// Says when a tire came to a wheel, if it was there at `when`. That's where it was last heard, or
// if it hadn't been heard yet, where it was first.
pub fn arrival(route: [Stay], place: Place, when: Moment) -> Moment? {
  stay = try (route.last_where(stay => stay.from <= when) else route.first())
  if stay.place.value == place { stay.from } else { none }
}
