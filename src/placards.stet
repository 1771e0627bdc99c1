// Reads the placards, which say what pressure each wheel should hold.
import ./reading { Place }
import ./sheet { BadLine, Sheet }
import ./units { PressureUnit }

// Pascals above the atmosphere.
pub type Placard = Int where 0 < it <= 2_000_000

// In these places, an empty vehicle or wheel means any.
pub data Placards { by_place: Map<Place, Placard> = Map() }

pub fn Placards.add(edit self, place: Place, placard: Placard) {
  // No row overrides another, so their order can't matter.
  claim fails == ((old @by_place).get(place) is some(earlier) and earlier != placard)
  claim if succeeds { @by_place.get(place) == placard }
  claim every other: Place {
    other == place or @by_place.get(other) == (old @by_place).get(other)
  }

  if @by_place.get(place) is some(earlier) and earlier != placard {
    fail BadLine { reason: "an earlier row gives another pressure for this vehicle and wheel" }
  }

  @by_place[place] = placard
}

spec fn fits(row: Place, place: Place) -> Bool {
  (row.vehicle == "" or row.vehicle == place.vehicle)
    and (row.wheel == "" or row.wheel == place.wheel)
}

spec fn closeness(row: Place) -> Int {
  (if row.vehicle == "" { 0 } else { 2 }) + (if row.wheel == "" { 0 } else { 1 })
}

pub fn Placards.find(self, place: Place) -> Placard? {
  // A wheel has a placard if any row fits it, and takes that of the row that fits most closely.
  claim (result is none) == every row, _ in @by_place { not fits(row, place) }
  claim every row, placard in @by_place {
    if fits(row, place) and every other, _ in @by_place {
      if fits(other, place) { closeness(other) <= closeness(row) }
    } {
      result == placard
    }
  }

  @by_place.get(place)
    else @by_place.get(Place { ..place, wheel: "" })
    else @by_place.get(Place { ..place, vehicle: "" })
    else @by_place.get(Place { vehicle: "", wheel: "" })
}

pub type PlacardSheet { sheet: Sheet, vehicle: Int, wheel: Int, pressure: Int, unit: PressureUnit }

pub fn PlacardSheet.new(header: [u8]) -> PlacardSheet {
  sheet = Sheet.new(header)
  (pressure, unit) = sheet.unit_column(PressureUnit.all.map(it => "pressure_{it.name}"))
  PlacardSheet {
    vehicle: sheet.column("vehicle"),
    wheel: sheet.column("wheel"),
    pressure,
    unit: PressureUnit.all[unit],
    sheet,
  }
}

pub fn PlacardSheet.read_row(edit self, line: [u8]) -> (Place, Placard) {
  @sheet.read_row(line)
  pressure =
    @unit.read(@sheet.cell(@pressure)) else fail @sheet.bad_cell(@pressure, "a tire's pressure")
  placard = Placard.of(pressure) else fail @sheet.bad_cell(@pressure, "above 0")
  (Place { vehicle: @sheet.cell(@vehicle), wheel: @sheet.cell(@wheel).upper_ascii() }, placard)
}
