// When an episode opens and closes.
import server/scenarios
import ./helpers/commands { run_on, with_tool }
import ./helpers/garage { Build, Event, Schedule, Van, at_room_temperature }
import ./helpers/logs { falling, sound, van_log }
import ./helpers/surveying { surveyed }
import ./reading { Reading }

// Gives the first tire's episodes, as "0-2 open" or "0-2 closed by 3".
fn outline(histories: [List<Reading>]) -> Text {
  find_episodes(surveyed(histories)[0].findings)
    .map(it => {
      "{it.first}-{it.last} {if it.closed_by is some(at) { "closed by {at}" } else { "open" }}"
    })
    .join(", ")
}

// Tries the story on every kind of van.
fn outline_of(days: Int, story: [(F64, Event)]) -> Text {
  outline(
    Van {
      seed: each(0..3),
      schedule: each(Schedule.all),
      build: each(Build.all),
      days,
      story: story.map(((when, event)) => (when, 0, event)),
    }.histories()
  )
}

test "top-ups don't close an episode while the tire goes on leaking" {
  story = [(10.0, Event.leak(1.0)), (20.4, :fill), (30.4, :fill), (40.4, :fill)]
  expect outline_of(50, story) == "0-3 open"
}

test "a top-up closes it once the tire has stayed steady" {
  story = [(10.0, Event.leak(1.0)), (20.4, :fill), (30.4, :leak(0.0)), (30.4, :fill)]
  (days, expected) = each((43, "0-1 open"), (52, "0-1 closed by 2"))
  expect outline_of(days, story) == expected
}

test "a leak that stops by itself stays open, since the tire is still low" {
  expect outline_of(60, [(10.0, :leak(1.0)), (20.0, :leak(0.0))]).ends_with("0 open")
}

test "a leak that comes back early is the same episode, and a late one is another" {
  story = [(10.0, Event.leak(1.0)), (20.4, :leak(0.0)), (20.4, :fill)]
  (relapse, expected) = each((28.0, "0-1 open"), (45.0, "0-0 closed by 1, 1-1 open"))
  expect outline_of(60, story + [(relapse, :leak(1.0))]) == expected
}

test "a leak that's only slowed isn't closed" {
  story = [(10.0, Event.leak(1.0)), (20.4, :leak(0.16)), (20.4, :fill)]
  expect outline_of(each(36, 45, 70), story).ends_with(" open")
}

test "steady readings after a sudden drop close nothing" {
  story = [(10.0, Event.leak(1.0)), (20.4, :leak(0.0)), (20.4, :fill), (25.4, :let_out(10.0))]
  expect outline_of(60, story) == "0-0 open"
}

test "a tire that's refilled every day isn't steady, though every morning looks the same" {
  expect outline([at_room_temperature(8h, [210, 240, 239].repeat(30))]) == "1-29 open"
}

test "an episode stays open until a refill has had 14 steady days" with scenarios {
  (days, state) = each(
    (14, "OPEN, refilled 2026-09-11 but not shown steady"),
    (15, "closed, steady from 2026-09-11"),
  )

  with_tool(() => {
    expect run_on(van_log(falling(3.0, 10) + sound(days))).stdout.ends_with("  {state}\n")
  })
}
