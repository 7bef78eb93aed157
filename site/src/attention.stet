// Which throw the viewer means. There are three signs of that, and only this file combines them.
//
// - The *lit* throw, `World.followed()`, is the one that's held, or else the last one that was
//   pointed at, tapped, stepped to, dropped or spread. Its light goes out after five seconds. The
//   picture, the caption and the tour go by this alone.
// - The *hovered* throw, `pointer.hovered`, is under the mouse, however long that has rested.
// - The keys' *last hand* is where the arrows or G last were. It's never shown, and never lapses.
//
// The part and S go by the lit throw, or else the hovered one. So does G, and failing both it goes
// by the last hand. The arrows go on from the lit throw, or else take up again at the last hand.
import shading { Vec2 }
import ./arc { Grip }
import ./pattern { Hand, Turn, hand_of, turn_at }
import ./picking { Pick }
import ./pointer
import ./show

var last_hand: Hand = 0

// The throw that's marked in the part. No part is shown while this is none.
pub live marked = show.world.followed() else pointer.hovered

// The throw that G picks up. The keys are at its hand from then on.
pub fn take_up() -> Turn {
  thrower = @marked?.thrower else turn_of_last_hand()
  @last_hand = hand_of(thrower)
  thrower
}

// Lights the throw of the hand that an arrow leads to, and returns that hand.
pub fn step(way: Vec2) -> Hand {
  if show.world.followed() is some(lit) {
    from = hand_of(lit.thrower)
    @last_hand = picking.hand_toward(Grip.of(from).center, way) else from
  }

  show.follow(Pick.at_hand(turn_of_last_hand()))
  @last_hand
}

fn turn_of_last_hand() -> Turn {
  turn_at(@last_hand, 2 * show.world.pair, show.world.pattern.length)
}
