// Draws one frame.
import browser
import gpu
import graphics { Frame }
import shading { black, transparent }
import ./clubs
import ./film
import ./guides
import ./jugglers
import ./lens { Lens }
import ./meadow
import ./sky
import ./stage { Stage }
import ./trails
import ./world { World }

pub fn draw(canvas: HTMLCanvasElement, world: World, lens: Lens) {
  var frame = Frame.new(canvas)
  camera = lens.camera()
  stage = Stage {
    camera,
    pixel: camera.size.y / F32(frame.height),
    beat: F32(world.beat % F64(world.pattern.length)),
    length: F32(world.pattern.length),
    sky_turn: F32(world.beat / sky.beats_per_turn % 1.0),
  }

  var all_trails = world.glow.trails()
  all_clubs = clubs.all(world.pattern, all_trails, stage)
  all_jugglers = jugglers.all(world.pattern.length, all_trails, stage)
  world.glow.light_whole_trails(edit all_trails)
  lights = frame.render_to_texture(frame.width, frame.height, transparent, (edit pass) => {
    pass.camera = camera
    trails.draw(edit pass, stage, gpu.Buffer.of(all_trails))
    clubs.draw(edit pass, stage, gpu.Buffer.of(all_clubs))
    if world.drag is some(drag) { guides.draw(edit pass, stage, world.pattern, drag) }
  })

  exposure = film.expose(edit frame, lights)
  frame.render_to_screen(black, (edit pass) => {
    pass.camera = camera
    pass.fill(pixel => {
      meadow.color_at(pixel.position_2d(), pixel.sample(exposure.haze, pixel.uv).rgb(), stage)
    })

    jugglers.draw(edit pass, stage, gpu.Buffer.of(all_jugglers))
    pass.fill_with_alpha(:screen, pixel => exposure.developed(pixel).opaque())
  })
}
