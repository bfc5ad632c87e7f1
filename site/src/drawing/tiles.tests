type Footprint = Int where 1 <= it <= 400

test "tiles have their own areas, and stay apart and on the plate" (
  footprints: List<Footprint>,
  spare: u8,
) {
  plate_area = footprints.sum() + spare
  slack = 1e-6
  edge = F64(plate_area).sqrt() + slack
  tiles = lay_out(footprints.map(it => Int(it)), plate_area)
  expect tiles.size == footprints.size
  for at, tile in tiles {
    expect (tile.width * tile.depth - F64(footprints[at])).abs() < slack
    expect tile.x + tile.width <= edge and tile.y + tile.depth <= edge

    // Each tile is to the right or in front of the earlier ones, so they can be drawn in order.
    expect tiles[..at].all(earlier => {
      earlier.x + earlier.width <= tile.x + slack or earlier.y + earlier.depth <= tile.y + slack
    })
  }
}
