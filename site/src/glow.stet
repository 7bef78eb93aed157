// How the trails catch up with a pattern that has changed. A redirected throw swings over to its
// new hand and leaves an afterimage, and a new color runs along a circuit from where it was
// changed.
import shading { exp, gray, mix, saturate }
import ./arc { Arc }
import ./circuits { Circuits }
import ./field
import ./hues { Hues }
import ./palette
import ./pattern { Hand, Pattern, Throw, Turn, hand_count }
import ./trails { Trail }

const afterimage_seconds: F32 = 1.6

// One hand's trail, and the arc that it's easing toward. It keeps its old color for `wait` more
// seconds.
type Strand {
  throw: Throw,
  arc: Arc,
  shown: Trail,
  wait: F32 = 0.0,
  flash: F32 = 0.0,
  emphasis: F32 = 1.0,
}

type Afterimage { trail: Trail, seconds_left: F32 = afterimage_seconds }

pub type Glow {
  pub readonly hues: Hues,
  strands: List<Strand>,
  mood: F32,
  afterimages: List<Afterimage> = [],
} where strands.size == hand_count
  // Each trail is easing toward its own throw's arc.
  claim every strand in @strands { identical(strand.arc, Arc.of(strand.throw)) }

// The trails are those of this pattern's throws, and a circuit's are easing toward one color.
pub spec fn Glow.shows(self, pattern: Pattern) -> Bool {
  @hues.suit(pattern) and every hand, strand in @strands { strand.throw == pattern.throws[hand] }
}

spec fn Glow.has_goals_of(self, other: Glow) -> Bool {
  @hues == other.hues
    and every hand, strand in @strands { strand.throw == other.strands[hand].throw }
}

pub fn Glow.new(pattern: Pattern, hues: Hues, mood: F32 = 0.0) -> Glow {
  proved require hues.suit(pattern)
  claim result.shows(pattern) and result.hues == hues

  Glow {
    hues,
    strands: pattern.throws.map(throw => {
      color = palette.color_of(hues.by_hand[throw.thrower], mood)
      Strand { throw, arc: Arc.of(throw), shown: Trail.of(throw, color) }
    }),
    mood,
  }
}

// The new colors spread from the middle of the field to its rim.
pub fn Glow.set_mood(edit self, mood: F32) {
  claim @has_goals_of(old self)

  @mood = mood
  for hand, edit strand in @strands { strand.wait = field.spot_of(hand).length() * 0.3 }
}

pub fn Glow.follow(edit self, pattern: Pattern, circuits: Circuits, take hues: Hues) {
  proved require hues.suit(pattern)
  claim @shows(pattern) and identical(@hues, hues)

  @hues = hues
  for hands in circuits.loops { stagger(edit @strands, pattern, hands) }
  for hand, edit strand in @strands {
    throw = pattern.throws[hand]
    if throw == strand.throw { continue }
    @afterimages.push(Afterimage { trail: strand.trail() })
    (strand.throw, strand.arc, strand.flash) = (throw, Arc.of(throw), 1.0)
  }
}

// However long a circuit is, its new color gets round it in two seconds.
fn stagger(edit strands: [Strand], pattern: Pattern, hands: [Turn]) {
  require strands.size == hand_count
  claim every hand, strand in strands {
    strand.throw == (old strands)[hand].throw and identical(strand.arc, (old strands)[hand].arc)
  }

  first = hands.find_where(hand => pattern.throws[hand] != strands[hand].throw) else return
  seconds_per_hand = min(0.1, 2.0 / F32(hands.size))
  for k in 0..hands.size {
    edit strand = strands[hands[(first + k) % hands.size]]
    if strand.wait <= 0.0 { strand.wait = F32(k) * seconds_per_hand }
  }
}

pub fn Glow.step(edit self, seconds: F32) {
  claim @has_goals_of(old self)

  (swing, tint, fade) = (eased(seconds, 7.0), eased(seconds, 5.0), eased(seconds, 2.5))
  for hand, edit strand in @strands {
    strand.shown.arc.swing_toward(strand.arc, swing)
    strand.wait = max(strand.wait - seconds, 0.0)
    strand.flash -= strand.flash * fade
    if strand.wait == 0.0 {
      strand.shown.color =
        strand.shown.color.mix(palette.color_of(@hues.by_hand[hand], @mood), tint)
    }
  }

  for edit image in @afterimages { image.seconds_left -= seconds }
  @afterimages.retain(image => image.seconds_left > 0.0)
}

// Brings out the throw that the viewer is following and the rest of its circuit, and dims the
// others. Throws to oneself step back once anyone is passing, and a few passes get more light each
// than a field full of them.
pub fn Glow.emphasize(edit self, circuits: Circuits, followed: Hand?, seconds: F32) {
  claim @has_goals_of(old self)

  part = eased(seconds, if followed is none { 2.5 } else { 9.0 })
  passes = F32(@strands.count(strand => strand.throw.is_pass()))
  foreground = mix(2.0, 1.0, saturate(passes / 220.0))
  background = mix(0.7, 0.22, saturate(passes / 12.0))
  for hand, edit strand in @strands {
    usual = if strand.throw.is_pass() { foreground } else { background }
    goal: F32 = match followed {
      none => usual
      some(other) if other == hand => 3.0
      some(other) if circuits.numbers[other] == circuits.numbers[hand] => 2.0
      else => usual * 0.17
    }

    strand.emphasis += (goal - strand.emphasis) * part
  }
}

// How much of a gap closes in this time.
fn eased(seconds: F32, rate: F32) -> F32 { 1.0 - exp(-seconds * rate) }

// Each hand's trail, in order, and then the afterimages.
pub fn Glow.trails(self) -> List<Trail> {
  @strands.map(strand => strand.trail()) + @afterimages.map(image => image.faded())
}

fn Strand.trail(self) -> Trail {
  color = @shown.color * (@emphasis + @flash) + gray(@flash * 0.3 + max(@emphasis - 2.0, 0.0) * 0.3)
  Trail { ..@shown, color, width: max(@emphasis * 0.6, 1.0) }
}

fn Afterimage.faded(self) -> Trail {
  Trail { ..@trail, color: @trail.color * (0.5 * (@seconds_left / afterimage_seconds).powi(2)) }
}
