// The transit map: where each station and platform is, and the tracks between them. Places are in
// the map's own units, from its top left corner.
import shading { Vec2, vec2 }
import ./molecules { Substance }
import ./paths { Path }
import ./stations { Station }

pub const size = vec2(1400, 900)
pub const pool = vec2(620, 585)
pub const wheel = vec2(990, 555)

// Where each substance waits to be used. Exhaust and waste wait outside the cell.
pub table platform(substance: Substance) -> Vec2 {
  :sugar   => vec2(225, 185)
  :chain   => vec2(455, 185)
  :triplet => vec2(640, 320)
  :fuel    => vec2(895, 320)
  :six     => vec2(1111, 485)
  :five    => vec2(990, 695)
  :four    => vec2(869, 485)
  :soot    => wheel
  :oxygen  => vec2(1225, 420)
  :exhaust => vec2(1310, 765)
  :fat     => vec2(1085, 175)
  :amino   => vec2(240, 400)
  :protein => vec2(240, 680)
  :ammonia => vec2(440, 650)
  :waste   => vec2(440, 872)
  :charged => pool - vec2(27, 0)
  :spent   => pool + vec2(27, 0)
}

pub table stop(station: Station) -> Vec2 {
  :opener   => vec2(345, 185)
  :splitter => vec2(560, 185)
  :clipper  => vec2(760, 320)
  :joiner   => vec2(990, 415)
  :trimmer  => vec2(1111, 625)
  :shaver   => vec2(869, 625)
  :furnace  => vec2(1225, 555)
  :press    => vec2(935, 175)
  :melter   => vec2(1040, 320)
  :weaver   => vec2(170, 540)
  :shredder => vec2(310, 540)
  :stripper => vec2(440, 400)
  :packer   => vec2(440, 760)
  :motor    => vec2(700, 785)
}

// The corners of a track, from its start to its end. One with none runs straight.
fn corners(station: Station, substance: Substance) -> List<Vec2> {
  match (station, substance) {
    (:splitter, :triplet) => [vec2(600, 185), vec2(640, 225)]
    (:stripper, :triplet) => [vec2(560, 400)]
    (:clipper, :soot) => [vec2(760, 505), vec2(810, 555)]
    (:furnace, :exhaust) => [vec2(1225, 680)]
    (:press, :fuel) => [vec2(895, 215)]
    (:melter, :fat) => [vec2(1085, 275)]
    (:weaver, :amino) => [vec2(170, 470)]
    (:weaver, :protein) => [vec2(170, 610)]
    (:shredder, :protein) => [vec2(310, 610)]
    (:shredder, :amino) => [vec2(310, 470)]
    else => []
  }
}

// How far a station's wire bows out, so as to keep clear of other stops.
table bow(station: Station) -> F32 {
  :furnace => 0.36
  :trimmer => 0.125
  :press   => 0.02
  :weaver  => -0.1
  :opener  => 0.07
  else     => 0.05
}

// Carriers run along wires, rings go round the wheel, and the rest take tracks.
fn link(station: Station, substance: Substance, is_inbound: Bool) -> Path {
  (near, far) = (stop(station), platform(substance))
  (from, to) = if is_inbound { (far, near) } else { (near, far) }
  match substance {
    :charged | :spent => if is_inbound {
      Path.bowed(pool, near, bow(station))
    } else {
      Path.bowed(near, pool, -bow(station))
    }
    :four | :five | :six => Path.around(wheel, from, to)
    else => Path.through([from] + corners(station, substance) + [to])
  }
}

// A supply starts level with its platform, at the nearer edge of the map.
pub fn source(supply: Substance) -> Vec2 {
  to = platform(supply)
  vec2(if to.x < size.x / 2 { 38 } else { size.x - 28 }, to.y)
}

fn inlet(supply: Substance) -> Path { Path.through([source(supply), platform(supply)]) }

// Every journey is looked up many times a second, so they're all worked out when the page is built.
const inbound_links =
  Station.all.map(station => station.inputs.map(input => link(station, input, true)))

const outbound_links =
  Station.all.map(station => station.outputs.map(output => link(station, output, false)))

const inlets = Substance.all.map(inlet)

// The way from an ingredient's platform to a station that takes it.
pub fn way_in(station: Station, ingredient: Substance) -> read Path {
  inbound_links[Int(station)][station.inputs.find(ingredient) else panic("it isn't an ingredient")]
}

// The way to a substance's platform, from a station that makes it or else from outside.
pub fn way_out(from: Station?, product: Substance) -> read Path {
  station = from else return inlets[Int(product)]
  outbound_links[Int(station)][station.outputs.find(product) else panic("it isn't a product")]
}
