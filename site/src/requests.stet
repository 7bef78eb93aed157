// Whatever the viewer asks to change comes through here. It's this file's job alone to turn that
// away while there's no GPU, so the code that it calls never checks. The claims in app.stet catch a
// handler that makes a change without the check.
//
// The page tells pointer.stet directly where a pointer is, or that it has gone. That can only
// change which throw is lit, or put back one that's held.
import ./aim
import ./display
import ./figures { Figure }
import ./meter
import ./pattern { Length, Pair }
import ./pointer
import ./show
import ./tools { Tool }

pub type Request =
  | figure(Figure)
  | length(Length)
  | pair(Pair)
  | height(steps: Int)
  | tool(Tool)
  | key(KeyEvent)
  | press(PointerEvent)
  | drag(PointerEvent)
  | lift(PointerEvent)
  | wheel(PointerEvent)

pub fn make(request: Request) {
  if not display.is_seen() and request is not :tool(:help) { return }
  match request {
    :figure(figure) => show.learn(:named(figure))
    :length(length) => show.set_length(length)
    :pair(pair) => show.choose_pair(pair)
    :height(steps) => show.raise(steps)
    :tool(tool) => tools.use(tool)
    :key(event) => {
      meter.press_key(event)
      if not aim.press_key(event) { pointer.press_key(event) }
    }
    :press(event) => pointer.press(event)
    :drag(event) => pointer.drag(event)
    :lift(event) => pointer.lift(event)
    :wheel(event) => pointer.turn_wheel(event)
  }
}
