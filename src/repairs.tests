import ./helpers/garage { Build, Event, Schedule, Van }
import ./helpers/surveying { first_verdict, job_on, surveyed }

// Tire A leaks from day 10, and the shop mends and fills it on day 20. This judges that repair, on
// every kind of van.
fn verdict(days: Int, afterward: [(F64, Event)], repair_days: [Int] = [20]) -> Text {
  story = [(10.0, Event.leak(1.0)), (20.4, :leak(0.0)), (20.4, :fill)] + afterward
  van = Van {
    seed: each(0..3),
    schedule: each(Schedule.all),
    build: each(Build.all),
    days,
    story: story.map(((when, event)) => (when, 0, event)),
  }

  jobs = repair_days.map(date => job_on(date, :repair))
  "{first_verdict(surveyed(van.histories(), jobs)[0]) else panic("no repair")}"
}

expect verdict(45, []) == "held(1)"
expect verdict(45, [(20.5, :leak(0.5))]) == "failed(1)"
expect verdict(45, [(28.0, :leak(1.0))]) == "failed(1)"
expect verdict(70, [(50.0, :leak(1.0))]) == "held(1)"
expect verdict(33, []) == "unsettled"
expect verdict(19, []) == "unsettled"
expect verdict(60, [(26.4, :let_out(10.0))]) == "dropped(2)"
expect verdict(60, [], repair_days: [20, 25]) == "redone(2)"
