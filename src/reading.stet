// A sensor's reading, and the gas law that separates lost air from cold air.

pub const day = 24h
pub const week = 168h
pub const atmosphere = 101_325        // in pascals
pub const freezing = 273_150          // 0 °C, in millikelvins
pub const room_temperature = 293_150  // 20 °C

// Below this many pascals a tire has no more air to lose, so its readings show nothing.
pub const flat = 30_000

// Pascals above the atmosphere, as a gauge shows them. A flat tire can read a little below zero.
pub type Pressure = Int where -20_000 <= it <= 2_000_000

// Millikelvins, from -60 °C to 150 °C.
pub type Temperature = Int where 213_150 <= it <= 423_150

// Millikelvins above the coolest reading within about a day, which is mostly the work of driving.
pub type Warmth = Int where 0 <= it <= 210_000

// The amount of air in a tire, given as the absolute pressure in pascals that it has at 20 °C.
pub type Air = Int where 50_000 <= it <= 3_000_000

pub data Place { vehicle: Text, wheel: Text }

pub data Reading {
  time: Moment,
  place: Frozen<Place>,
  pressure: Pressure,
  temperature: Temperature,
  warmth: Warmth = 0,  // This is known only once the reading is among its neighbors, as a sample.
}

// No reading is earlier than one that comes before it.
pub spec fn in_order(readings: [Reading]) -> Bool {
  every later in 0..readings.size {
    every earlier in 0..later { readings[earlier].time <= readings[later].time }
  }
}

// The readings are in order. Those at either time are included.
pub fn between(readings: [Reading], from: Moment, to: Moment) -> [Reading] {
  start = readings.partition_point(it => it.time < from)
  readings[start..readings.partition_point(it => it.time <= to)]
}

pub fn Reading.air(self) -> Air {
  // Absolute pressure is proportional to absolute temperature, to the nearest pascal below.
  claim 0 <= (@pressure + 101_325) * 293_150 - result * @temperature < @temperature

  (@pressure + atmosphere) * room_temperature / @temperature
}

// What a gauge would show if the tire were at 20 °C.
pub fn Reading.adjusted_pressure(self) -> Int { @air() - atmosphere }

// How far a reading's own warmth could have put its air out. A sensor sits on the rim, which warms
// and cools more slowly than the air does, so it may miss half as much warmth again as it shows.
pub fn Reading.warm_doubt(self) -> Int { @air() * @warmth / (2 * room_temperature) }

// Even between two cold readings, the gas law's correction is trusted only to within a third.
fn doubt(before: Reading, after: Reading) -> Int {
  correction = before.air() * (after.temperature - before.temperature).abs() / room_temperature
  max(correction / 3, max(before.warm_doubt(), after.warm_doubt()))
}

spec fn equally_cold(before: Reading, after: Reading) -> Bool {
  before.temperature == after.temperature and before.warmth == 0 and after.warmth == 0
}

// The air that left between two readings, beyond all that temperature could explain. It's negative
// if none did.
pub fn sure_loss(before: Reading, after: Reading) -> Int {
  claim result <= before.air() - after.air()
  claim if equally_cold(before, after) { result == before.air() - after.air() }

  before.air() - after.air() - doubt(before, after)
}

// The same, for air that was added.
pub fn sure_gain(before: Reading, after: Reading) -> Int {
  after.air() - before.air() - doubt(before, after)
}

// The most that a sound tire loses through its rubber, which is 1% of its air in a week.
pub fn seepage(air: Air, span: Duration) -> Int {
  claim 0 <= 100 * 604_800 * result <= air * span.abs().seconds() < 100 * 604_800 * (result + 1)

  air * span.abs().seconds() / (100 * week.seconds())
}

// The least change that counts, which is 2.5% of the air, or more if the sensor is noisy.
pub fn least_change(air: Air, noise_margin: Int) -> Int { max(air / 40, noise_margin) }

// Says whether the later pressure is no more than 2% below what the gas law gives for the earlier
// reading's air at the later temperature. It uses none of the code that it judges.
pub spec fn temperature_explains(before: Reading, after: Reading) -> Bool {
  100 * (after.pressure + 101_325) * before.temperature
    >= 98 * (before.pressure + 101_325) * after.temperature
}

proof fn explained_drop_keeps_the_air(before: Reading, after: Reading) {
  claim if temperature_explains(before, after) { 100 * (after.air() + 1) >= 98 * before.air() }

  if temperature_explains(before, after) {
    cross_multiplied(
      before.air(),
      after.air() + 1,
      before.pressure + 101_325,
      after.pressure + 101_325,
      before.temperature,
      after.temperature,
    )
  }
}

proof fn cross_multiplied(air1: Int, air2: Int, p1: Int, p2: Int, t1: Int, t2: Int) {
  require t1 > 0, t2 > 0, 100 * p2 * t1 >= 98 * p1 * t2
  require air1 * t1 <= p1 * 293_150, air2 * t2 >= p2 * 293_150
  claim 100 * air2 >= 98 * air1
}

// The air that left between two readings, less all that temperature, seepage and noise account for.
pub fn excess_loss(before: Reading, after: Reading, noise_margin: Int) -> Int {
  air = before.air()
  sure_loss(before, after)
    - least_change(air, noise_margin)
    - seepage(air, after.time - before.time)
}

// Says whether more air left between two readings than temperature, seepage and noise account for.
pub fn has_lost_air(before: Reading, after: Reading, noise_margin: Int) -> Bool {
  claim if temperature_explains(before, after) { not result }

  // A tire that loses a tenth of its air in a week, between like cold readings, doesn't go
  // unnoticed.
  claim if equally_cold(before, after)
      and 0s <= after.time - before.time <= 168h
      and 10 * after.air() <= 9 * before.air()
      and 100 * noise_margin <= 8 * before.air() {
    result
  }

  proof explained_drop_keeps_the_air(before, after)
  air = before.air()
  prove if 0s <= after.time - before.time <= 168h {
    100 * seepage(air, after.time - before.time) <= air
  }

  allowed = least_change(air, noise_margin) + seepage(air, after.time - before.time)
  sure_loss(before, after) > allowed
}

// Says whether over 2% of the air left between two readings, going by the gas law alone.
pub fn is_over_two_percent(before: Reading, after: Reading) -> Bool {
  claim if temperature_explains(before, after) { not result }

  proof explained_drop_keeps_the_air(before, after)
  100 * (after.air() + 1) < 98 * before.air()
}

pub fn has_gained_air(before: Reading, after: Reading, noise_margin: Int) -> Bool {
  sure_gain(before, after) > least_change(before.air(), noise_margin)
}
