// Steps down that end within three hours of the first.
import server/scenarios
import ./helpers/commands { by_vehicle, run_on, with_tool }
import ./helpers/garage { at_room_temperature }
import ./helpers/logs { van_log }
import ./helpers/surveying { has_episode, history_lines, job_on, surveyed }
import ./service { Work }

// Tire A is heard at 07:00, 08:00 and 09:00 for 20 days. It steps down on September 11.
fn let_out(kpas: [F64; 3]) -> Text {
  van_log([kpas[0]].repeat(30) + kpas + [kpas[2]].repeat(27), companions: 3, hours: [7, 8, 9])
}

test "air that's let out over two hours is one sudden drop" with scenarios {
  expected = """
    4 tires on 1 vehicle, 2026-09-01 to 2026-09-20

    No leaks were found.

    Sudden drops that went no further (was air let out?)
    VEHICLE  WHEEL  SENSOR  DATE        PRESSURE
    van      FL     A       2026-09-11  280 kPa to 240 kPa

    """
  with_tool(() => {
    expect run_on(let_out([280.0, 260.0, 240.0])).stdout == expected
  })
}

test "a let-out is a leak if its steps together take half the pressure" with scenarios {
  with_tool(() => {
    expect run_on(let_out([280.0, 200.0, 120.0])).stdout
      .ends_with("1920.0 kPa/day  120 kPa  0        OPEN, fell until 2026-09-11\n")
  })
}

test "a warning light in the middle of a let-out goes by the reading then" with scenarios {
  record = "2026-09-11 07:30,warning-light,van\n"
  log = let_out([280.0, 200.0, 120.0])
  with_tool(() => {
    expect run_on(log, record, columns: by_vehicle).stdout
      .ends_with("200 kPa at 20 °C  LEAK: 200 kPa when adjusted, usually 280 kPa\n")
  })
}

type Share = Int where 2 <= it <= 16  // a step down, in percent of the pressure before the first
type Start = level | overfilled | first_sample

// The steps are an hour apart, and `none` may be an hour with no step. The tire then stays put for
// 20 days.
test "steps down that end within three hours of the first are judged as one step of their size" (
  shares: (Share, Share?, Share?, Share),
  start: Start,
  work: Work?,
) {
  var kpas = match start {
    :level => [300].repeat(250)
    :overfilled => [200].repeat(248) + [300, 300]  // One alone might be taken for a glitch.
    :first_sample => [300]
  }

  top = kpas.size
  pauses = each(true, false)
  for share in [shares.0, shares.1, shares.2, shares.3] {
    if share is none and not pauses { continue }
    kpas.push(kpas[kpas.size - 1] - 3 * (share else 0))
  }

  (end, left) = (kpas.size - 1, kpas[kpas.size - 1])
  kpas.grow_by(480, left)
  jobs = [work].filter_map(it => it).map(it => job_on(top / 24, it))

  // The other tire isn't heard on the way down.
  stepped = at_room_temperature(1h, kpas)
  at_once = stepped[..top] + stepped[end..]
  (tire, other) = (surveyed([stepped], jobs)[0], surveyed([at_once], jobs)[0])
  if tire.noise_margin == other.noise_margin {
    expect history_lines(tire, "") == history_lines(other, "")
  }

  if start is :level and work is none and left <= 275 {
    expect has_episode(tire) == (left < 150)
    expect history_lines(tire, "sudden drop").map(it => Text(it[12..]))
      == ["sudden drop, 300 kPa to {left} kPa"].filter(_ => left >= 150)
  }
}

test "steps down that go on for over three hours are a leak" (share: Share) {
  falling = List.filled_by(each(5, 6, 9), at => 300 - (10 + share) * (at + 1))
  expect has_episode(
    surveyed([
      at_room_temperature(
        1h,
        [300].repeat(250) + falling + [falling[falling.size - 1]].repeat(480),
      ),
    ])[0]
  )
}
