import ./closeness { is_within }
import ./coil { Coil }
import ./magnetics { Winding, inductance }
import ./small_machine { shaping_coil }
import ./true_field { true_field }

// A block between two lines of a grid each way. The grid's first upright line is 1 mm from the
// axis.
type Line = Int where 0 <= it <= 5
type Lines = (Line, Line)

fn on_grid(across: Lines, up: Lines, row_height: F64) -> Block {
  (width, height) =
    (0.1 * F64((across.0 - across.1).abs() + 1), row_height * F64((up.0 - up.1).abs() + 1))
  r = 1e-3 + 0.1 * F64(min(across.0, across.1)) + width / 2.0
  z = row_height * F64(min(up.0, up.1)) + height / 2.0
  Block { center: Point { r, z }, width, height, turns: 3.0 }
}

test "two blocks have the same inductance either way, and it's the sum of their pieces'" (
  lines: [Lines; 4],
) {
  row_height = each(0.002, 0.1, 5.0)
  (a, b) = (on_grid(lines[0], lines[1], row_height), on_grid(lines[2], lines[3], row_height))
  quarters = [(-0.5, -0.5), (-0.5, 0.5), (0.5, -0.5), (0.5, 0.5)].map(((across, up)) => {
    Block {
      center: a.corner(across, up),
      width: a.width / 2.0,
      height: a.height / 2.0,
      turns: 0.75,
    }
  })

  whole = block_inductance(a, b)
  expect is_within(block_inductance(b, a), whole, 1e-12)
  expect is_within(inductance(Winding { blocks: quarters }, Winding { blocks: [b] }), whole, 2e-4)
}

test "a block's flux through a loop is the true one, even on it or inside it" (
  lines: [Lines; 2],
  place: Lines,
) {
  block = on_grid(lines[0], lines[1], 0.1)
  Block { center, width, height, turns } = block
  at = Point { r: 1e-3 + 0.1 * F64(place.0), z: 0.1 * F64(place.1) }
  found =
    inductance(Winding { blocks: [block] }, Winding { filaments: [Filament { at, turns: 1.0 }] })
  coil = Coil { ..shaping_coil(0.0), center, width, height, turns }
  expect is_within(found, true_field(coil, at).flux, 1e-7)
}
