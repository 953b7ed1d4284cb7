// Checks on the SVG file that the overall dimensions' numbers can be read.
import ./layout { Paper }
import ./printed_levels { expect_levels, runs_into }
import ./printed_lines { Sample }

fn expect_legible(sample: Sample) {
  printout = sample.printout
  for number in printout.lettering("dimension") {
    area = number.area()
    expect printout.labels.filter(label => label.area().touches(area)) == [number]
    expect printout.inks.filter(ink => runs_into(ink, area.grown(ink.width / 2.0))) == []
  }
}

test "twenty tags along a plate's edge leave its width clear" {
  holes = List.filled_by(20, i => "drill 3 from front at {5 * i + 2} 10 through\n")
  sample = Sample("add 100 400 20 at 0 0 0\n" + holes.join(""), each(Paper.all))
  expect_legible(sample)
  expect_levels(sample)
  expect sample.printout.lettering("tag").size == 20
}
