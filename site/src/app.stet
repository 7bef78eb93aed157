// The page: it passes on what the viewer does, and moves and draws the world on each frame.
import browser
import graphics
import widgets/toasts
import widgets/tooltips
import ./controls { Caption, Heading, Meter, Part, Toolbar }
import ./display
import ./help { Help }
import ./lens { Lens }
import ./pointer
import ./requests
import ./scene
import ./show
import ./tools
import ./world { World }

// Neither time, nor the tour, nor a throw that's only held can change what the browser keeps.
claim never uses Storage.set except [
  show.learn,
  show.set_length,
  show.drop,
  show.spread_part,
  show.undo,
  show.redo,
]

// Nothing is changed or stored unseen. World claims that only these methods can change the pattern
// or its history, apart from the passing of time.
claim before Storage.set { display.is_seen() returned true }
claim before World.learn { display.is_seen() returned true }
claim before World.toggle_tour { display.is_seen() returned true }
claim before World.set_length { display.is_seen() returned true }
claim before World.drop { display.is_seen() returned true }
claim before World.spread_part { display.is_seen() returned true }
claim before World.undo { display.is_seen() returned true }
claim before World.redo { display.is_seen() returned true }

// Nor is a throw picked up, the pair or Mirror changed, or the view moved.
claim before World.grab { display.is_seen() returned true }
claim before World.choose_pair { display.is_seen() returned true }
claim before World.toggle_mirror { display.is_seen() returned true }
claim before Lens.move { display.is_seen() returned true }
claim before Lens.reset { display.is_seen() returned true }
claim before Lens.bring_into_view { display.is_seen() returned true }

var screen: HTMLCanvasElement? = none

// This isn't a request, since it has to be done before there's a GPU.
task respect_reduced_motion {
  if window.match_media("(prefers-reduced-motion: reduce)").matches { show.toggle_pause() }
}

task animate {
  run while display.state.shows_field and @screen is some(canvas)

  var last_frame = await Window.next_frame()
  loop {
    now = await Window.next_frame()

    // A hidden tab gets no frames, so the gap is limited.
    show.step(min((now - last_frame) / 1000.0, 0.25))
    last_frame = now
    graphics.resize_to_display(canvas)
    pointer.resize(F64(canvas.client_width), F64(canvas.client_height), controls.measure_buttons())
    scene.draw(canvas, show.world, pointer.lens)
  }
}

view Page() {
  <main
    class="dark"
    on.keydown={
      if tools.asked_for(event) is some(tool) { requests.make(:tool(tool)) }
      requests.make(:key(event))
    }
  >
    <canvas
      role="img"
      aria-label="Rings of jugglers in a field at night, whose clubs leave loops of colored light."
      on.mount={@screen = element}
      class.dragging={show.world.drag is not none}
      class.on-trail={show.world.followed() is not none}
      on.pointerdown={requests.make(:press(event))}
      on.pointermove={
        pointer.point(event)
        requests.make(:drag(event))
      }
      on.pointerup={
        pointer.hover_at(event)
        requests.make(:lift(event))
      }
      on.pointercancel={pointer.cancel(event)}
      on.pointerleave={pointer.leave(event)}
      on.contextmenu={event.prevent_default()}
      on.wheel.prevent={requests.make(:wheel(event))}
    ></canvas>
    <header>
      <Heading/>
      if display.state.shows_controls { <Meter/><Part/> }
    </header>
    if display.state.shows_controls {
      <footer><Caption/><Toolbar/></footer>
    } else {
      <p class="no-gpu">"This page needs WebGPU."</p>
    }
    if tools.shows_help { <Help on.close={requests.make(:tool(:help))}/> }
    <tooltips.Tooltips/>
    <toasts.ToastList/>
  </main>
}
