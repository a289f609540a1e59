// The shape of the shell: six-sided plates in seven columns, named A1 to G2.
import random

pub const plate_count = 21
const column_sizes = [2, 3, 4, 3, 4, 3, 2]

// Plates are numbered down each column, from left to right.
pub type Plate = Int where 0 <= it < plate_count
pub type Height = Int where 1 <= it <= 4
pub type Heights = [Height; plate_count]

// Where a plate lies, from the middle of the shell. `x` counts columns and `y` counts half plates.
pub data Place { name: Text, x: Int, y: Int }

pub const places: List<Place> = lay_out()

fn lay_out() -> List<Place> {
  var laid = List<Place>()
  for column, size in column_sizes {
    for row in 0..size {
      name = "{Char("ABCDEFG"[column])}{row + 1}"
      laid.push(Place { name, x: column - 3, y: 2 * row + 1 - size })
    }
  }

  laid
}

pub fn name_of(plate: Plate) -> Str { places[plate].name }

pub fn plate_named(name: Str) -> Plate? {
  Plate.of(try places.find_where(place => place.name.equals_no_case_ascii(name)))
}

pub const plates: List<Plate> = List.filled_by(plate_count, plate => Plate(plate))

// For each plate, the plates that share an edge with it.
pub const neighbors: List<List<Plate>> = plates.map(a => plates.filter(b => adjoin(a, b)))

fn adjoin(a: Plate, b: Plate) -> Bool {
  ((places[a].x - places[b].x).abs(), (places[a].y - places[b].y).abs()) is (0, 2) | (1, 1)
}

// Returns a lumpy dome. Every shell has the same heights, and the middle tends to get the best.
pub fn random_heights(edit rng: random.Rng) -> Heights {
  distances = places.map(place => 3 * place.x.abs() + 2 * place.y.abs() + rng.below(8))
  var heights: Heights = [1; plate_count]
  for rank, plate in plates.sorted_by(plate => distances[plate]) {
    heights[plate] = height_at_rank(rank)
  }

  heights
}

table height_at_rank(rank: Int) -> Height {
  0..=3  => 4
  4..=8  => 3
  9..=14 => 2
  else   => 1
}
