// Isometric drawings of parts, as shaded polygons that are listed from back to front.
import ../rules/orders { Shape }
import ./tiles { Tile }

// `points` is as an SVG polygon has them, and `lightness` is a percentage.
pub data Face { points: Text, lightness: Int }

type Point = (F64, F64, F64)

// How far across and down the picture a centimeter along the plate's edge goes.
pub const across = 0.866
pub const down = 0.45

const facets = 16
const full_turn = 6.283185307

fn face(corners: [Point], lightness: Int) -> Face {
  points = corners.map(
    ((x, y, z)) => "{((x - y) * across).to_fixed(2)},{((x + y) * down - z).to_fixed(2)}"
  )
  Face { points: points.join(" "), lightness }
}

// Draws a part that stands on a tile, with its height in centimeters.
pub fn solid(shape: Shape, tile: Tile, height: F64) -> List<Face> {
  base = inset(tile, 0.09)
  match shape {
    :block => cuboid(base, 0.0, height) + [disc(base, 0.4, height, 34)]
    :bracket => bracket(base, height)
    :fins => fins(base, height)
    :tube => cone(base, (1.0, 0.0), (1.0, height)) + [disc(base, 0.75, height, 28)]
    :nozzle => nozzle(base, height)
    :wheel => wheel(base, height)
  }
}

fn inset(tile: Tile, margin: F64) -> Tile {
  Tile {
    x: tile.x + tile.width * margin,
    y: tile.y + tile.depth * margin,
    width: tile.width * (1.0 - 2.0 * margin),
    depth: tile.depth * (1.0 - 2.0 * margin),
  }
}

fn bracket(base: Tile, height: F64) -> List<Face> {
  upright = Tile { ..base, depth: base.depth * 0.3 }
  cuboid(base, 0.0, height * 0.2) + cuboid(upright, height * 0.2, height)
}

fn fins(base: Tile, height: F64) -> List<Face> {
  width = base.width / 9.0
  cuboid(base, 0.0, height * 0.25) + [0.0, 2.0, 4.0, 6.0, 8.0].flat_map(step => {
    cuboid(Tile { ..base, x: base.x + step * width, width }, height * 0.25, height)
  })
}

fn nozzle(base: Tile, height: F64) -> List<Face> {
  rings = [
    (1.0, 0.0),
    (0.75, height * 0.3),
    (0.25, height * 0.62),
    (0.48, height * 0.75),
    (0.48, height),
  ]
  [0, 1, 2, 3].flat_map(at => cone(base, rings[at], rings[at + 1])) + [disc(base, 0.3, height, 28)]
}

fn wheel(base: Tile, height: F64) -> List<Face> {
  rim = (1.0, height * 0.15)
  hub = (0.3, height * 0.8)
  cone(base, (1.0, 0.0), rim)
    + cone(base, rim, hub, has_vanes: true)
    + cone(base, hub, (0.3, height))
}

pub fn flat(tile: Tile, z: F64, lightness: Int) -> Face {
  (right, front) = (tile.x + tile.width, tile.y + tile.depth)
  face([(tile.x, tile.y, z), (right, tile.y, z), (right, front, z), (tile.x, front, z)], lightness)
}

pub fn cuboid(tile: Tile, bottom: F64, top: F64) -> List<Face> {
  (left, right, back, front) = (tile.x, tile.x + tile.width, tile.y, tile.y + tile.depth)
  [
    face(
      [(left, front, bottom), (right, front, bottom), (right, front, top), (left, front, top)],
      58,
    ),
    face(
      [(right, front, bottom), (right, back, bottom), (right, back, top), (right, front, top)],
      42,
    ),
    flat(tile, top, 76),
  ]
}

// A ring's radius is a fraction of the largest that fits the tile, and then comes its height.
type Ring = (F64, F64)

// Step 0 is at the back of the ring.
fn on_ring(tile: Tile, ring: Ring, step: Int) -> Point {
  radius = ring.0 * min(tile.width, tile.depth) / 2.0
  angle = (F64(step) / F64(facets) + 0.625) * full_turn
  (
    tile.x + tile.width / 2.0 + radius * angle.cos(),
    tile.y + tile.depth / 2.0 + radius * angle.sin(),
    ring.1,
  )
}

fn disc(tile: Tile, radius: F64, z: F64, lightness: Int) -> Face {
  face(List.filled_by(facets, step => on_ring(tile, (radius, z), step)), lightness)
}

fn cone(tile: Tile, low: Ring, high: Ring, has_vanes: Bool = false) -> List<Face> {
  twist = if has_vanes { 2 } else { 0 }
  back_to_front =
    List.filled_by(facets, step => step).sorted_by(step => min(step, facets - 1 - step))
  sides = back_to_front.map(step => {
    light = 54.0 + 17.0 * ((F64(step) / F64(facets) - 0.6) * full_turn).cos()
    shadow = if has_vanes and step % 2 == 0 { 16 } else { 0 }
    corners = [
      on_ring(tile, low, step), on_ring(tile, low, step + 1),
      on_ring(tile, high, step + 1 + twist), on_ring(tile, high, step + twist),
    ]
    face(corners, light.to_int_clamped(0, 100) - shadow)
  })

  sides + [disc(tile, high.0, high.1, 76)]
}
