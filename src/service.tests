import ./helpers/garage { on_day }

fn read_one(line: Str) -> Entry {
  var record = ServiceRecord.new("time,event,vehicle,wheel,sensor,remarks")
  record.read_row(line)
}

test "a job names its tire by sensor or by wheel, and has a time or a whole day" {
  noon = When { from: on_day(0.5), to: on_day(0.5) }
  expect read_one("2026-09-01 12:00,Repair,van,FL,a1,nail")
    == :job(Job { when: noon, work: :repair, target: :sensor("A1") })

  all_day = When { from: on_day(0.0), to: on_day(1.0) - 1us }
  expect read_one("2026-09-01,top-up,van,fl,,") == :job(Job {
    when: all_day,
    work: :top_up,
    target: :wheel(Place { vehicle: "van", wheel: "FL" }),
  })
}

test "a job that can't be understood is refused" {
  expect read_one("2026-09-01,repair,van,,,") fails BadLine {
    reason: "expected a sensor, or a vehicle and a wheel",
  }

  expect read_one("2026-09-01,wash,van,FL,,") fails BadLine { .. }
  expect read_one("2026-09-31,repair,van,FL,,") fails BadLine { .. }
}

test "a complaint names a vehicle" {
  expect read_one("2026-09-01,warning-light,van,,,") is :complaint(Complaint { vehicle: "van", .. })
  expect read_one("2026-09-01,warning-light,,,A1,") fails BadLine { reason: "expected a vehicle" }
}
