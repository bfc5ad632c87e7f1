// Pictures of a build's plate, and of a single part.
import ../drawing/solids { Face, across, down }
import ../drawing/tiles { Tile }
import ../rules/forecast { Booking }
import ../rules/orders { Details, Shape }
import ../rules/plan { Plan }
import ../words

// With more copies than this, each is drawn as a plain box, to keep dragging smooth.
const most_detailed_copies = 80

const plate_thickness = 1.4

// How far round the color wheel a lot's hue is from its alloy's.
pub fn tint(lot_index: Int) -> Int { lot_index * 67 }

type Piece { shape: Shape, footprint: Int, height: F64, tint: Int, is_scrap: Bool = false }

// The tallest go at the back, where they hide nothing.
fn pieces_of(plan: Plan, booking: Booking) -> List<Piece> {
  var pieces = List<Piece>()
  for at, lot in booking.lots {
    order = plan.orders[lot.order]
    height = F64(lot.part.height) / 10.0
    good = Piece {
      shape: order.details.shape,
      footprint: lot.part.footprint,
      height,
      tint: tint(at),
    }

    pieces.grow_by(order.good_in(booking.id), good)
    pieces.grow_by(order.scrap_in(booking.id), Piece { ..good, is_scrap: true })
  }

  pieces.sorted_by(piece => -piece.height)
}

pub view Plate(plan: Plan, booking: Booking) {
  live area = plan.plate_of(booking.build)
  live side = F64(@area).sqrt()
  live pieces = pieces_of(plan, booking)
  live places = tiles.lay_out(@pieces.map(piece => piece.footprint), @area)
  live headroom = max(@pieces.first()?.height else 0.0, @side * 0.25) + 1.0
  live half_width = (@side + 2.5) * across
  live slab = Tile { x: -1.0, y: -1.0, width: @side + 2.0, depth: @side + 2.0 }
  live scrap = @pieces.count(piece => piece.is_scrap)
  live of_which = if @scrap > 0 { ", {@scrap} scrapped" } else { "" }

  <svg
    class="plate"
    viewBox="{-@half_width} {-@headroom} {2.0 * @half_width} {@headroom + 2.0 * (@side + 1.5) * down + plate_thickness}"
    role="img"
    aria-label="The plate, with {words.copies(@pieces.size)}{@of_which}"
  >
    <g class="slab"><Faces faces={solids.cuboid(@slab, -plate_thickness, 0.0)}/></g>
    for at, piece in @pieces key at {
      <g class="footprint" class.scrap={piece.is_scrap} style.--tint={piece.tint}>
        <Faces faces={[solids.flat(@places[at], 0.0, 66)]}/>
      </g>
    }
    for at, piece in @pieces key at {
      faces = if @pieces.size > most_detailed_copies {
        solids.cuboid(@places[at], 0.0, piece.height)
      } else {
        solids.solid(piece.shape, @places[at], piece.height)
      }
      <g class="piece" class.scrap={piece.is_scrap} style.--tint={piece.tint}>
        <Faces faces={faces}/>
      </g>
    }
  </svg>
}

pub view Thumbnail(details: Details) {
  live side = F64(details.part.footprint).sqrt()
  live height = F64(details.part.height) / 10.0

  <svg
    class="thumbnail alloy-{details.part.alloy.name}"
    viewBox="{-@side * across} {-@height} {2.0 * @side * across} {@height + 2.0 * @side * down}"
    aria-hidden="true"
  >
    <Faces
      faces={solids.solid(
        details.shape,
        Tile { x: 0.0, y: 0.0, width: @side, depth: @side },
        @height,
      )}
    />
  </svg>
}

view Faces(faces: [Face]) {
  for at, face in faces key at {
    <polygon points={face.points} style.--light="{face.lightness}%"/>
  }
}
