// Lays copies out on a square plate, for its picture. Each gets a rectangle with exactly its own
// area, so whatever fits by area also fits here. It isn't a nesting of the parts' real outlines.

// In centimeters from the plate's far corner.
pub data Tile { x: F64, y: F64, width: F64, depth: F64 }

// Returns a tile for each footprint, in rows from the back of the plate to the front.
pub fn lay_out(footprints: [Int], plate_area: Int) -> List<Tile> {
  side = F64(plate_area).sqrt()
  var tiles = List<Tile>(), y = 0.0
  while tiles.size < footprints.size {
    (row, natural_width) = next_row(footprints[tiles.size..], side)

    // Only the last row can be short. It keeps its tiles square if there's room for that.
    depth = min(F64(row.sum()) / min(natural_width, side), side - y)
    var x = 0.0
    for footprint in row {
      width = F64(footprint) / depth
      tiles.push(Tile { x, y, width, depth })
      x += width
    }

    y += depth
  }

  tiles
}

// Takes footprints until they'd span the plate as squares, and says how wide those squares are.
fn next_row(footprints: [Int], side: F64) -> (List<Int>, F64) {
  var row = List<Int>(), width = 0.0
  for footprint in footprints {
    if width >= side { break }
    row.push(footprint)
    width += F64(footprint).sqrt()
  }

  (row, width)
}
