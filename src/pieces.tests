import random
import ./helpers/garage { at_room_temperature }

// Gives each piece's first position, and whether it falls.
fn outline(kpas: [Int]) -> List<(Int, Bool)> {
  found = fit(at_room_temperature(day, kpas)) else panic("no fit")
  found.pieces.map(it => (Int(it.from), it.is_falling))
}

test "a fit has a piece for each fall, and one for level readings" {
  expect outline([240, 238, 236, 234].repeat(3) + [243].repeat(10))
    == [(0, true), (4, true), (8, true), (12, false)]
  expect outline([240].repeat(40)) == [(0, false)]
  expect fit(at_room_temperature(day, [240].repeat(each(0..5)))) is none
}

test "neither falls nor rises count as noise, but scatter does" {
  expect scatter(at_room_temperature(day, [240, 236, 232].repeat(10))) == 0.0

  var rng = random.new(each(0..5)), readings = at_room_temperature(day, [240].repeat(2000))
  for edit it in readings {
    it.pressure += (1000.0 * rng.normal()).to_int() else panic("it's small")
  }

  expect 900.0 < scatter(readings) < 1100.0
}

test "the pieces of any readings cover them in order" (drawn: List<Reading>) {
  found = fit(drawn.sorted_by(it => it.time)) else return
  var covered = 0
  for piece in found.pieces {
    expect piece.from == covered and piece.to > covered
    covered = piece.to
  }

  expect covered == drawn.size
}
