// What the field does when it's left alone: it goes through the named figures, and invents one
// between each and the next.
import random { Rng }
import ./figures { Figure }
import ./invention
import ./lesson { Lesson }
import ./loom

const rest_seconds = 13.0

// The field opens with the first of these. Solo is left out, since it's there to be drawn on.
const stops: List<Figure> = Figure.all.filter(figure => figure != :solo)

pub type Act = named(Figure) | invented

pub fn Act.lesson(self, edit rng: Rng) -> Lesson {
  match self {
    :named(figure) => loom.weave(figure.routes())
    :invented => loom.weave(invention.routes(edit rng))
  }
}

pub type Tour { acts_done: Size = 0, seconds_left: F64 }

pub fn Tour.new(delay: F64 = rest_seconds) -> Tour { Tour { seconds_left: delay } }

// Counts down a rest, and gives the next act when it's over.
pub fn Tour.rest(edit self, seconds: F64) -> Act? {
  @seconds_left -= seconds
  if @seconds_left > 0.0 { none } else { @next_act() }
}

pub fn Tour.next_act(edit self) -> Act {
  @seconds_left = rest_seconds
  @acts_done += 1
  if @acts_done % 2 == 0 { :invented } else { :named(stops[(@acts_done / 2 + 1) % stops.size]) }
}

test "the tour rests, and then takes turns between named figures and new ones" {
  var tour = Tour.new()
  expect tour.rest(12.0) is none
  acts = List.filled_by(11, _ => tour.rest(13.0))
  expect acts[..3] == [some(:named(:crown)), some(:invented), some(:named(:whirlpool))]
  expect acts[10] == some(:named(:pavilions))
}
