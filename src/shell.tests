fn neighbor_names(name: Str) -> Text {
  plate = plate_named(name) else panic("no such plate")
  neighbors[plate].map(neighbor => name_of(neighbor)).join(" ")
}

test "plates adjoin along their edges" {
  expect neighbor_names("D2") == "C2 C3 D1 D3 E2 E3"
  expect neighbor_names("A1") == "A2 B1 B2"
  expect neighbor_names("C1") == "B1 C2 D1"
  expect neighbor_names("D3") == "C3 C4 D2 E3 E4"
  expect neighbor_names("G2") == "F2 F3 G1"
}

test "each plate is found by its name, in either case" (plate: Plate) {
  expect plate_named(name_of(plate)) == plate
  expect plate_named(name_of(plate).lower_ascii()) == plate
}

test "other names aren't plates" { expect plate_named(each("", "A", "A3", "H1", "D22")) is none }

test "every shell has the same heights, and its middle is never the lowest" (seed: u32) {
  var rng = random.new(seed)
  heights = random_heights(edit rng)
  expect [1, 2, 3, 4].map(wanted => heights.count(height => height == wanted)) == [6, 6, 5, 4]
  expect heights[plate_count / 2] > 1
}
