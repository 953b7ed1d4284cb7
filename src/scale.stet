// How large the part is on paper.
import ./part { Unit, nanometers_per_mm }

pub type Term = Int where 1 <= it <= 10_000_000

pub data Scale { paper: Term, model: Term }

pub Scale is Shown {
  fn text(self) -> Text { "{@paper}:{@model}" }
}

pub Scale is FromText {
  misfit = "must be a ratio of whole numbers, such as 1:2"

  fn read(text: Str) -> Scale? {
    (paper, model) = text.cut(':')
    Scale { paper: try Term.of(try paper.to_int()), model: try Term.of(try (try model).to_int()) }
  }
}

pub fn Scale.mm_per_unit(self, unit: Unit) -> F64 {
  F64(unit.nanometers * @paper) / F64(nanometers_per_mm * @model)
}

// A length of the model, and the room on paper that it has to fit in.
pub data Demand { length: Int, unit: Unit, room_mm: Int }

pub fn Scale.fits(self, demands: [Demand]) -> Bool {
  claim result == every demand in demands { has_room(self, demand) }

  demands.all(demand => {
    i128(demand.length) * demand.unit.nanometers * @paper
      <= i128(demand.room_mm) * nanometers_per_mm * @model
  })
}

spec fn has_room(scale: Scale, demand: Demand) -> Bool {
  demand.length * demand.unit.nanometers * scale.paper <= demand.room_mm * 1_000_000 * scale.model
}

// Smallest first. They cover any part on any paper.
pub const standard_scales: List<Scale> = list_standard_scales()

fn list_standard_scales() -> List<Scale> {
  var ratios = List<Term>()
  for power in 0..7 {
    for step in [2, 3, 4, 5, 10] { ratios.push(step * 10.pow(power)) }
  }

  ratios.reversed().map(model => Scale { paper: 1, model })
    + [Scale { paper: 2, model: 3 }, Scale { paper: 1, model: 1 }, Scale { paper: 3, model: 2 }]
    + ratios.map(paper => Scale { paper, model: 1 })
}

// This scale, and then the next few standard ones below it.
pub fn Scale.and_smaller(self, steps: Size) -> List<Scale> {
  smaller = standard_scales.filter(other => other.paper * @model < @paper * other.model)
  [self] + smaller.last_items(steps).reversed()
}

pub fn largest_scale(demands: [Demand]) -> Scale {
  claim every demand in demands { has_room(result, demand) }

  index = standard_scales.find_last_where(scale => scale.fits(demands))
    else panic("the smallest scale fits the largest part on the smallest paper")
  standard_scales[index]
}

test "the largest standard scale that fits is chosen" {
  expect "{largest_scale([Demand { length: 100, unit: :mm, room_mm: 200 }])}" == "2:1"
  expect "{largest_scale([Demand { length: 100, unit: :mm, room_mm: 199 }])}" == "3:2"
  expect "{largest_scale([Demand { length: 100, unit: :mm, room_mm: 149 }])}" == "1:1"
  expect "{largest_scale([Demand { length: 100, unit: :inch, room_mm: 254 }])}" == "1:10"
  expect "{largest_scale([Demand { length: 1000, unit: :thou, room_mm: 127 }])}" == "5:1"
}

test "a scale is read as a ratio" {
  expect Scale.read("2:5") == Scale { paper: 2, model: 5 }
  expect Scale.read(each("2", "0:1", "1:0", "1:2:3", "1:2.5", "-1:2")) is none
}
