// The page: it finds a GPU, and moves and draws the world on each frame.
import browser
import gpu
import graphics
import widgets/toasts
import widgets/tooltips
import ./aim
import ./controls { Caption, Heading, Meter, Part, Toolbar }
import ./help { Help }
import ./meter
import ./pointer
import ./scene
import ./show
import ./tools
import ./world { World }

// Neither time, nor the tour, nor a throw that's only held can change what the browser keeps.
claim never uses Storage.set except [
  show.learn,
  show.set_length,
  show.drop,
  show.spread_part,
  show.undo,
  show.redo,
]

// Nothing is changed or stored unseen. World claims that only these methods can change the pattern
// or its history, apart from the passing of time.
claim before Storage.set { show.is_seen() returned true }
claim before World.learn { show.is_seen() returned true }
claim before World.toggle_tour { show.is_seen() returned true }
claim before World.set_length { show.is_seen() returned true }
claim before World.drop { show.is_seen() returned true }
claim before World.spread_part { show.is_seen() returned true }
claim before World.undo { show.is_seen() returned true }
claim before World.redo { show.is_seen() returned true }

var screen: HTMLCanvasElement? = none

// A browser may take its GPU away, as after a long sleep, and then have none for a while.
task find_gpu {
  loop {
    show.set_gpu(await gpu.start())
    if show.has_gpu == true {
      await gpu.lost()
      show.set_gpu(none)
      pointer.let_go()
    }

    await sleep(2s)
  }
}

task respect_reduced_motion {
  if window.match_media("(prefers-reduced-motion: reduce)").matches { show.toggle_pause() }
}

task animate {
  run while show.has_gpu == true and @screen is some(canvas)

  var last_frame = await Window.next_frame()
  loop {
    now = await Window.next_frame()

    // A hidden tab gets no frames, so the gap is limited.
    show.step(min((now - last_frame) / 1000.0, 0.25))
    last_frame = now
    graphics.resize_to_display(canvas)
    pointer.resize(F64(canvas.client_width), F64(canvas.client_height), controls.measure_buttons())
    scene.draw(canvas, show.world, pointer.lens)
  }
}

view Page() {
  <main
    class="dark"
    on.keydown={
      tools.press_key(event)
      if not show.is_seen() { return }
      meter.press_key(event)
      if not aim.press_key(event) { pointer.press_key(event) }
    }
  >
    <canvas
      role="img"
      aria-label="Rings of jugglers in a field at night, whose clubs leave loops of colored light."
      on.mount={@screen = element}
      class.dragging={show.world.drag is not none}
      class.on-trail={show.world.followed() is not none}
      on.pointerdown={pointer.press(event)}
      on.pointermove={pointer.move(event)}
      on.pointerup={pointer.lift(event)}
      on.pointercancel={pointer.cancel(event)}
      on.pointerleave={pointer.leave(event)}
      on.contextmenu={event.prevent_default()}
      on.wheel.prevent={pointer.turn_wheel(event)}
    ></canvas>
    <header>
      <Heading/>
      if show.has_gpu != false { <Meter/><Part/> }
    </header>
    if show.has_gpu == false {
      <p class="no-gpu">"This page needs WebGPU."</p>
    } else {
      <footer><Caption/><Toolbar/></footer>
    }
    if tools.shows_help { <Help on.close={tools.use(:help)}/> }
    <tooltips.Tooltips/>
    <toasts.ToastList/>
  </main>
}
