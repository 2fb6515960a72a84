// Draws a frame: first where the light falls, and then the world from the ground up.
import browser
import gpu
import graphics as g
import shading { black, rgb, transparent }
import ../rules/railway { Railway }
import ../world { World }
import ./bison
import ./ground { Ground }
import ./lighting { Lighting }
import ./machines
import ./marks
import ./port
import ./scenery { Scenery }
import ./shapes { Lamp, Scene, Shape }
import ./signals
import ./sky { Sky }
import ./smoke { Smoke }
import ./track
import ./trains

// What's kept from frame to frame. The rules depend on none of it, so it can all be made again if
// the GPU is lost.
pub type Picture { ground: Ground, trees: List<Shape>, scenery: Scenery, smoke: Smoke = Smoke() }

pub fn Picture.new(railway: Railway) -> Picture {
  trees = scenery.wild_trees()
  Picture { ground: Ground(), scenery: Scenery(railway, trees), trees }
}

// Another railway has the same land under it, which is slow to paint.
pub fn Picture.start_over(edit self, railway: Railway) {
  (@scenery, @smoke) = (Scenery(railway, @trees), Smoke())
}

pub fn Picture.draw(edit self, canvas: HTMLCanvasElement, world: World) {
  if not @scenery.suits(world.game.railway) { @scenery = Scenery(world.game.railway, @trees) }
  @smoke.catch_up(world.game.railway)

  var frame = g.Frame.new(canvas)
  view = world.camera.view()
  sky = Sky(F32(world.game.seconds), view.size.y / F32(frame.height))
  scene = @moving_things(world, sky)
  moving = gpu.Buffer.of(scene.shapes)
  map = frame.render_to_texture(frame.width, frame.height, transparent, (edit pass) => {
    pass.camera = view
    @draw_light(edit pass, moving, scene.lamps, sky)
  })

  frame.render_to_screen(black, (edit pass) => {
    pass.camera = view
    @draw_world(edit pass, world, moving, Lighting { sky, map })
  })
}

fn Picture.moving_things(self, world: World, sky: Sky) -> Scene {
  railway = world.game.railway
  var scene = Scene {}
  bison.add_all(edit scene, world.herds, sky.time)
  signals.add_all(edit scene, railway)
  port.add_ships(edit scene, sky.time)
  port.add_heap(edit scene, railway.stock.heap)
  trains.add_all(edit scene, railway)
  port.add_crane(edit scene, railway)
  machines.add_all(edit scene, railway)
  @smoke.add_to(edit scene)
  scene
}

fn Picture.draw_light(
  self,
  edit pass: g.RenderPass,
  moving: gpu.Buffer<Shape>,
  lamps: [Lamp],
  sky: Sky,
) {
  pass.fill(pixel => {
    at = pixel.position_2d()
    rgb(0, 0, max(@ground.shade_at(at, sky), sky.cloud_over(at)))
  })

  shapes.cast_shadows(edit pass, @scenery.standing, sky)
  shapes.cast_shadows(edit pass, moving, sky)
  if sky.night > 0 { shapes.shine(edit pass, @scenery.lamps + lamps, sky) }
}

fn Picture.draw_world(
  self,
  edit pass: g.RenderPass,
  world: World,
  moving: gpu.Buffer<Shape>,
  lighting: Lighting,
) {
  railway = world.game.railway
  sky = lighting.sky
  pass.fill(pixel => {
    at = pixel.position_2d()
    here = @ground.terrain_at(at)
    lighting.on_ground(pixel, here.color_at(at, sky).opaque(), slope: @ground.slope_at(at, here))
      .rgb()
  })

  shapes.draw_flat(edit pass, @scenery.flat, lighting)
  track.draw_scars(edit pass, railway.works.scars, lighting)
  track.draw(edit pass, track.laid_track(railway), lighting)
  track.draw_marks(
    edit pass,
    marks.town_rings(railway) + marks.reservations(railway) + marks.work_to_do(railway),
    sky,
  )
  shapes.draw(edit pass, @scenery.standing, lighting)
  shapes.draw(edit pass, moving, lighting)
  track.draw_marks(edit pass, marks.proposal(world), sky)
}
