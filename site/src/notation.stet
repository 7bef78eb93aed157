// A juggler's part, as passers write it: "3p 3 3 3" is a pass and then three throws to oneself.
import ./pattern { Pattern, Turn, beat_of, hand_count, hand_of, turn_at }
import ./world { World }

pub data Note { beats: Int, is_pass: Bool, is_marked: Bool }

pub fn Note.text(self) -> Text { "{@beats}{if @is_pass { "p" } else { "" }}" }

// The part of the juggler who makes this throw, as it would be after any swap that's offered.
pub fn shown(world: World, marked: Turn) -> List<Note> {
  if world.drag is some(drag) and drag.prospect is :allowed(_, outcome) {
    part_of(outcome, marked)
  } else {
    part_of(world.pattern, marked)
  }
}

fn part_of(pattern: Pattern, marked: Turn) -> List<Note> {
  spec juggler = marked % hand_count / 2
  claim result.size == pattern.length
  claim every throw in pattern.throws {
    if throw.thrower % hand_count / 2 == juggler {
      result.get(beat_of(throw.thrower)) == Note {
        beats: throw.beats,
        is_pass: throw.catcher % hand_count / 2 != juggler,
        is_marked: throw.thrower == marked,
      }
    }
  }

  first_hand = hand_of(marked) / 2 * 2
  List.filled_by(pattern.length, beat => {
    throw = pattern.throws[turn_at(first_hand + beat % 2, beat, pattern.length)]
    Note { beats: throw.beats, is_pass: throw.is_pass(), is_marked: throw.thrower == marked }
  })
}
