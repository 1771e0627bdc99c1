// Makes up the logs of vans whose true story is known. Its physics shares no code with the program.
import math { tau }
import random
import time
import ../reading { Place, Reading, Temperature }

pub const wheels: [Str; 4] = ["FL", "FR", "RL", "RR"]
pub const sensors: [Str; 4] = ["A", "B", "C", "D"]

// Day 0 begins on 2026-09-01.
pub fn on_day(days: F64) -> Moment {
  Moment.from_seconds(
    1_788_220_800 + ((days * 86_400.0).round().to_int() else panic("a small day"))
  )
}

pub fn date_of(date: Int) -> Text { "{time.date(on_day(F64(date)))}" }

// A van is driven from 07:00 to 09:00 and from 15:00 to 17:00.
pub type Schedule = twice_a_day | hourly | while_driving

fn Schedule.minutes(self) -> List<Int> {
  match self {
    :twice_a_day => [7 * 60, 16 * 60]
    :hourly => List.filled_by(24, hour => hour * 60)
    :while_driving => List.filled_by(16, at => 7 * 60 + at * 15 + at / 8 * 6 * 60)
  }
}

pub table Build | kpa: F64 | resolution: F64 | noise: F64 {
  car           | 240.0    | 2.5             | 0.7
  truck         | 760.0    | 5.5             | 2.0
}

pub type Event =
  | leak(percent_a_day: F64)  // replaces any leak that the tire had
  | fill
  | let_out(percent: F64)
  | swap_wheels(other: Int)

// Each entry of the story is a day, a tire and what happens to it then.
pub data Van {
  seed: Int = 0,
  schedule: Schedule = :twice_a_day,
  build: Build = :car,
  days: Int = 60,
  tires: Int = 4,
  story: List<(F64, Int, Event)> = [],
}

data Tire { air: F64, leak: F64 = 0.0, seepage: F64, wheel: Int, lag: F64 }

// Autumn cools by a degree every five days, and every third week has a hard frost.
fn weather(days: F64) -> F64 {
  frost = if days % 21.0 >= 17.0 { 18.0 } else { 0.0 }
  18.0 - days / 5.0 - 6.0 * (tau * (days - 0.2)).cos() - frost
}

// The degrees that driving has added to the air in the tires.
fn warmth(minute: Int) -> F64 {
  since_start = F64(minute - if minute >= 15 * 60 { 15 * 60 } else { 7 * 60 })
  if since_start < 0.0 { return 0.0 }
  cooling = max(since_start - 120.0, 0.0)
  32.0 * (1.0 - (-since_start / 20.0).exp()) * (-cooling / 45.0).exp()
}

fn Van.tell(self, edit tires: List<Tire>, at: Int, event: Event) {
  match event {
    :leak(percent) => tires[at].leak = percent / 100.0
    :fill => tires[at].air = @build.kpa + 101.325
    :let_out(percent) => tires[at].air *= 1.0 - percent / 100.0
    :swap_wheels(other) => tires.edit_two(at, other, (a, b) => swap(edit a.wheel, edit b.wheel))
  }
}

// A leak slows as the tire empties. Its stated rate is the one that it has when the tire is full.
fn Van.wait(self, edit tires: List<Tire>, days: F64) {
  for edit tire in tires {
    rate = (tire.leak + tire.seepage) * (@build.kpa + 101.325) / @build.kpa
    tire.air = 101.325 + (tire.air - 101.325) * (-rate * days).exp()
  }
}

fn Van.sense(self, edit rng: random.Rng, tire: Tire, days: F64, minute: Int) -> Reading {
  celsius = weather(days) + warmth(minute)
  kpa = tire.air * (celsius + 273.15) / 293.15 - 101.325 + rng.normal() * @build.noise
  shown_kpa = max((kpa / @build.resolution).round() * @build.resolution, 0.0)
  shown_celsius = (celsius - tire.lag * warmth(minute) + rng.normal() * 0.4).round()
  Reading {
    time: on_day(days),
    place: Frozen.of(Place { vehicle: "van", wheel: wheels[tire.wheel] }),
    pressure: (shown_kpa * 1000.0).to_int() else panic("a small pressure"),
    temperature: 273_150 + ((shown_celsius * 1000.0).to_int() else panic("a small temperature")),
  }
}

// Returns each tire's readings. Sound tires seep 1% to 2% a month, and each sensor misses up to
// 30% of the warmth of driving.
pub fn Van.histories(self) -> List<List<Reading>> {
  var rng = random.new(@seed), histories = List.filled(@tires, List<Reading>()), now = 0.0
  var tires = List.filled_by(@tires, wheel => {
    seepage = (1.0 + rng.float()) / 3000.0
    Tire { air: @build.kpa + 101.325, seepage, wheel, lag: 0.3 * rng.float() }
  })

  var story = @story.sorted_by(entry => entry.0).reversed()
  for date in 0..@days {
    for minute in @schedule.minutes() {
      days = F64(date) + F64(minute) / 1440.0
      while story.last() is some((when, at, event)) and when <= days {
        @wait(edit tires, when - now)
        now = when
        @tell(edit tires, at, event)
        _ = story.pop()
      }

      @wait(edit tires, days - now)
      now = days
      for at, tire in tires { histories[at].push(@sense(edit rng, tire, days, minute)) }
    }
  }

  histories
}

// A reading at 20 °C from the van's front left wheel.
pub fn reading_at(time: Moment, pascals: Int) -> Reading {
  place = Frozen.of(Place { vehicle: "van", wheel: "FL" })
  Reading { time, place, pressure: pascals, temperature: 293_150 }
}

// Such readings of one tire, evenly spaced from day 0.
pub fn at_room_temperature(apart: Duration, kpas: [Int]) -> List<Reading> {
  List.filled_by(kpas.size, at => reading_at(on_day(0.0) + apart * at, kpas[at] * 1000))
}

// A tire that's heard each midnight from day 0, and is then this many pascals below 240 kPa.
pub fn daily_losses(days: Int, lost: fn(Int) -> Int) -> List<Reading> {
  List.filled_by(days, date => reading_at(on_day(F64(date)), 240_000 - lost(date)))
}

// Returns the rows of the van's log, in kPa and °C.
pub fn Van.rows(self) -> List<Text> {
  var rows = List<Text>()
  for at, history in @histories() {
    for it in history {
      values = "{F64(it.pressure) / 1000.0},{(it.temperature - 273_150) / 1000}"
      rows.push("{it.time},van,{it.place.wheel},{sensors[at]},{values}\n")
    }
  }

  rows
}

// Tire A leaks, is topped up, moves to the back and is mended. B is let down, and C still leaks.
pub fn busy_van() -> Van {
  Van {
    days: 80,
    story: [
      (10.0, 0, :leak(1.0)),
      (20.4, 0, :fill),
      (25.4, 0, :swap_wheels(3)),
      (30.4, 0, :leak(0.0)),
      (30.4, 0, :fill),
      (35.4, 1, :let_out(8.0)),
      (60.0, 2, :leak(0.5)),
    ],
  }
}

// These are the ranges that the tests of several subjects draw from.
pub type Hour = Int where 0 <= it < 24
pub type MishapDay = Int where 22 <= it <= 80  // some day after a repair on day 21
pub type RoundDays = Int where 5 <= it <= 10   // from one air check to the next
pub type Weather = List<(u8, Temperature)>     // with the hours since the last reading

// A rate is in hundredths of a percent of the air a day, so 1% a week is a little over 14.
pub type LeakRate = Int where 16 <= it <= 250
pub type SeepageRate = Int where 0 <= it <= 12

// How often an exact sensor is read.
pub table Spacing | hours: Int {
  daily           | 24
  twice_a_day     | 12
  often           | 3
}
