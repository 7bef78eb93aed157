// The view that a window opens on, in which no hand is under a button.
import shading { Vec2, clamp, vec2 }
import ./picking { hand_places }

// A wide window shows this much round the middle of the picture, if its buttons leave room.
pub const field_size = vec2(23.2, 15.0)

// How far the hands go to the left of the middle and above it, and then how far the jugglers go to
// the right and below it, with their feet.
pub const back_edges = vec2(10.9, 4.8)
pub const front_edges = vec2(10.9, 6.95)

// At least this many pixels at the bottom of the window are left to the caption and the toolbar.
const footer_height: F32 = 80.0

// A tall window shrinks the field by no more than this to get its sides in, and then loses them,
// since the jugglers would be too small to touch.
const most_shrinking_for_sides: F32 = 1.7

// So many pixels are left round the buttons, or a finger could press one by mistake.
const margin: F32 = 12.0

// Some buttons at the top of the window. The jugglers go below them or beside them.
pub data Panel { left: F32, right: F32, bottom: F32 }

// Where the page's buttons are, in CSS pixels.
pub data Buttons { panels: List<Panel>, toolbar_top: F32 }

// `middle` is the pixel that shows the middle of the picture, and all the jugglers are above the
// row `floor`.
pub data Opening { middle: Vec2, floor: F32, paces_per_pixel: F32 }

// The field's height fills the window above the footer, and it's shrunk if that shows more of its
// sides.
pub fn Opening.usual(window: Vec2) -> Opening {
  above_footer = vec2(window.x, max(window.y - footer_height, window.y / 2.0))
  to_fit = field_size / above_footer
  paces_per_pixel = clamp(to_fit.x, to_fit.y, to_fit.y * most_shrinking_for_sides)
  Opening { middle: above_footer / 2.0, floor: above_footer.y, paces_per_pixel }
}

// Moves the usual view up or down, and if that isn't enough shrinks it, as little as will clear the
// buttons. A window that hasn't room at even half the size gets the usual view.
pub fn Opening.of(window: Vec2, buttons: Buttons) -> Opening {
  usual = Opening.usual(window)
  floor = min(usual.floor, buttons.toolbar_top - margin)
  for percent in reverse 50..=100 {
    paces_per_pixel = usual.paces_per_pixel / (F32(percent) / 100.0)
    highest = highest_middle(usual.middle.x, paces_per_pixel, buttons.panels)
    lowest = floor - front_edges.y / paces_per_pixel
    if highest <= lowest {
      middle = vec2(usual.middle.x, clamp(usual.middle.y, highest, lowest))
      return Opening { middle, floor, paces_per_pixel }
    }
  }

  usual
}

// How far up the middle of the picture can go before a hand meets a panel or the window's top.
fn highest_middle(middle_x: F32, paces_per_pixel: F32, panels: [Panel]) -> F32 {
  var highest: F32 = 0.0
  for place in hand_places {
    offset = place / paces_per_pixel
    var ceiling: F32 = 0.0
    for panel in panels {
      if panel.left - margin < middle_x + offset.x < panel.right + margin {
        ceiling = max(ceiling, panel.bottom)
      }
    }

    highest = max(highest, ceiling + margin - offset.y)
  }

  highest
}

test "every hand is within the edges" {
  for place in hand_places {
    expect -back_edges.x < place.x < front_edges.x and -back_edges.y < place.y < front_edges.y - 0.4
  }
}
