fn neighbor_names(name: Str) -> Text {
  plate = plate_named(name) else panic("no such plate")
  neighbors[plate].map(neighbor => name_of(neighbor)).join(" ")
}

// Plates adjoin along their edges. These were read off the map in test/map.txt.
test neighbor_names {
  "A1" => "A2 B1 B2"
  "A2" => "A1 B2 B3"
  "B1" => "A1 B2 C1 C2"
  "B2" => "A1 A2 B1 B3 C2 C3"
  "B3" => "A2 B2 C3 C4"
  "C1" => "B1 C2 D1"
  "C2" => "B1 B2 C1 C3 D1 D2"
  "C3" => "B2 B3 C2 C4 D2 D3"
  "C4" => "B3 C3 D3"
  "D1" => "C1 C2 D2 E1 E2"
  "D2" => "C2 C3 D1 D3 E2 E3"
  "D3" => "C3 C4 D2 E3 E4"
  "E1" => "D1 E2 F1"
  "E2" => "D1 D2 E1 E3 F1 F2"
  "E3" => "D2 D3 E2 E4 F2 F3"
  "E4" => "D3 E3 F3"
  "F1" => "E1 E2 F2 G1"
  "F2" => "E2 E3 F1 F3 G1 G2"
  "F3" => "E3 E4 F2 G2"
  "G1" => "F1 F2 G2"
  "G2" => "F2 F3 G1"
}

test "each plate is found by its name, in either case" (plate: Plate) {
  expect plate_named(name_of(plate)) == plate
  expect plate_named(name_of(plate).lower_ascii()) == plate
}

test "other names aren't plates" { expect plate_named(each("", "A", "A3", "H1", "D22")) is none }

test "every shell has the same heights, and its middle is never the lowest" (seed: u32) {
  var rng = random.new(seed)
  heights = random_heights(edit rng)
  expect [1, 2, 3, 4].map(wanted => heights.count(height => height == wanted)) == [6, 6, 5, 4]
  expect heights[plate_count / 2] > 1
}
