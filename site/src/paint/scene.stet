// Draws the world, from back to front, and says which creature is in front at a place.
import browser
import gpu { Buffer }
import graphics { Frame, RenderPass }
import shading { Camera2d, Vec2, black, transparent }
import ../life/caterpillars { Caterpillar }
import ../life/subjects { Subject }
import ../life/vine
import ../life/world { World }
import ./air { Air }
import ./ants { AntFigure }
import ./blossoms { Blossom }
import ./breeze { Breeze }
import ./creepers
import ./figure { covers, draw, draw_buffer }
import ./foliage { Blade, LeafMark }
import ./ground { Ground }
import ./larvae { Chrysalis, Egg, Larva, Tenant }
import ./marks { Marks }
import ./meadow
import ./motes
import ./rings { Ring }
import ./spotlight { Halo }
import ./stems
import ./syrup { Bead, Glob }
import ./tags { PriceTag, Query }
import ./wasps { WaspFigure }
import ./wings { Wings }

// The meadow has one pixel for this many of the screen's, each way.
const meadow_blur = 3

// The parts of the picture that never change, which stay on the GPU.
pub type Scenery {
  fronds: Buffer<meadow.Frond>,
  far_stems: Buffer<stems.Stroke>,
  far_leaves: Buffer<Blade>,
  blossoms: Buffer<Blossom>,
  stems: Buffer<stems.Stroke>,
  motes: Buffer<motes.Mote>,
}

pub fn Scenery.new() -> Scenery {
  shoots = creepers.grow()
  Scenery {
    fronds: Buffer.of(meadow.fronds()),
    far_stems: Buffer.of(stems.painted(shoots.strokes)),
    far_leaves: Buffer.of(shoots.leaves),
    blossoms: Buffer.of(shoots.blossoms),
    stems: Buffer.of(stems.painted(stems.of_vine())),
    motes: Buffer.of(motes.scatter()),
  }
}

pub fn Scenery.draw(
  self,
  canvas: HTMLCanvasElement,
  world: World,
  view: Camera2d,
  followed: Subject?,
  waved: Marks,
) {
  var frame = Frame.new(canvas)
  air = Air.new(world.now.time(), view, frame.height)
  backdrop = frame.render_to_texture(
    frame.width.ceil_div(meadow_blur),
    frame.height.ceil_div(meadow_blur),
    transparent,
    (edit pass) => meadow.draw(edit pass, @fronds, air),
  )

  frame.render_to_screen(black, (edit pass) => {
    pass.camera = view
    pass.fill(pixel => pixel.sample(backdrop, pixel.uv).rgb())
    @draw_vine(edit pass, world, air)
    draw_brood(edit pass, world.caterpillars, air)
    draw_trade(edit pass, world, air)
    draw(edit pass, world.ripples.map(Ring.of), air)
    draw_buffer(edit pass, @motes, air)
    draw(edit pass, world.butterflies.map(Wings.of), air)
    if followed is some(subject) {
      draw(edit pass, spotlight.threads(subject, world), air)
      draw(edit pass, [Halo.round(subject, world)], air)
    }

    draw(edit pass, waved.figures(world.ants), air)
    draw_labels(edit pass, world, air)
    draw(edit pass, world.wasps.filter_map(wasps.prize_of), air)
    draw(edit pass, world.wasps.map(WaspFigure.of), air)
  })
}

fn Scenery.draw_vine(self, edit pass: RenderPass, world: World, air: Air) {
  draw_buffer(edit pass, @far_stems, air)
  draw_buffer(edit pass, @far_leaves, air)
  draw_buffer(edit pass, @blossoms, air)
  draw(edit pass, [Ground { nest: vine.nest }], air)
  draw_buffer(edit pass, @stems, air)
  draw(edit pass, world.caterpillars.map(Blade.under), air)
  if world.adoption.leaf() is some(leaf) {
    draw(edit pass, [LeafMark.round(vine.leaves[leaf])], air)
  }
}

// Each kind has its own shader, so they're drawn a kind at a time.
fn draw_brood(edit pass: RenderPass, brood: [Caterpillar], air: Air) {
  var eggs = List<Egg>(), feeding = List<Larva>(), chrysalises = List<Chrysalis>()
  for it in brood {
    match Tenant.of(it) {
      :egg(egg) => eggs.push(egg)
      :larva(larva) => feeding.push(larva)
      :chrysalis(chrysalis) => chrysalises.push(chrysalis)
      :nobody => {}
    }
  }

  draw(edit pass, eggs, air)
  draw(edit pass, feeding, air)
  draw(edit pass, chrysalises, air)
}

fn draw_trade(edit pass: RenderPass, world: World, air: Air) {
  wages = world.droplets.filter_map(droplet => Bead.in_flight(droplet, world))
  draw(edit pass, world.puddles.map(Glob.of), air)
  draw(edit pass, world.ants.map(AntFigure.of), air)
  draw(edit pass, wages + world.puddles.flat_map(syrup.pouring), air)
}

fn draw_labels(edit pass: RenderPass, world: World, air: Air) {
  feeding = world.caterpillars.filter(it => it.stage == :feeding)
  walking_away = world.ants.filter(ant => world.market.workers[ant.id].is_walking_away())
  draw(edit pass, feeding.map(it => PriceTag.of(it, world.market, world.trends[it.leaf])), air)
  draw(edit pass, walking_away.map(Query.over), air)
}

// The creature that a tap picks. That's the one whose body is drawn on top there, or else the
// nearest. Ants are drawn over the brood, and each over those before her.
pub fn subject_at(place: Vec2, world: World) -> Subject? {
  breeze = Breeze.at(world.now.time())
  if world.ants.last_where(ant => covers(AntFigure.of(ant), place, breeze)) is some(ant) {
    return :ant(ant.id)
  }

  tenant = world.caterpillars.first_where(it => Tenant.of(it).is_over(place, breeze))
  if tenant is some(it) { :caterpillar(it.leaf) } else { subjects.nearest(place, world) }
}
