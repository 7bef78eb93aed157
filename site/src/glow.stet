// How the trails catch up with a pattern that has changed. A redirected throw swings over to its
// new hand and leaves an afterimage, and a new color runs along a circuit from where it was
// changed.
import shading { exp, gray, mix, saturate }
import ./arc { Arc }
import ./circuits { Circuits }
import ./field
import ./hues { Hues }
import ./palette
import ./pattern { Length, Pattern, Throw, Turn, beat_of, hand_of, juggler_count, pair_of }
import ./pattern { turn_at, turn_count }
import ./picking
import ./trails { Trail, whole_span }

const afterimage_seconds: F32 = 1.6

// One turn's trail, and the arc that it's easing toward. `throw` is just a shape, so it's the same
// at any length, and `first` is the first turn that shares the trail. It keeps its old color for
// `wait` more seconds.
type Strand {
  throw: Throw,
  arc: Arc,
  shown: Trail,
  first: Turn = 0,
  wait: F32 = 0.0,
  flash: F32 = 0.0,
  emphasis: F32 = 1.0,
}

type Afterimage { trail: Trail, seconds_left: F32 = afterimage_seconds }

pub type Glow {
  pub readonly hues: Hues,
  pub readonly mood: F32,
  length: Length,
  strands: List<Strand>,
  afterimages: List<Afterimage> = [],
} where strands.size == juggler_count * length
  // Each trail is easing toward its own throw's arc.
  claim every strand in @strands { identical(strand.arc, Arc.of(strand.throw)) }

// The trails are those of this pattern's throws, and a circuit's are easing toward one color.
pub spec fn Glow.shows(self, pattern: Pattern) -> Bool {
  @hues.suit(pattern)
    and @length == pattern.length
    and every turn, strand in @strands { strand.throw == pattern.throws[turn].shape() }
}

spec fn Glow.has_goals_of(self, other: Glow) -> Bool {
  @hues == other.hues
    and @length == other.length
    and every turn, strand in @strands { strand.throw == other.strands[turn].throw }
}

pub fn Glow.new(pattern: Pattern, hues: Hues, mood: F32 = 0.0) -> Glow {
  proved require hues.suit(pattern)
  claim result.shows(pattern) and result.hues == hues

  var strands = pattern.throws.map(throw => {
    color = palette.color_of(hues.by_turn[throw.thrower], mood)
    Strand { throw: throw.shape(), arc: Arc.of(throw.shape()), shown: Trail.of(throw, color) }
  })

  share_trails(edit strands, pattern)
  Glow { hues, mood, length: pattern.length, strands }
}

// The new colors spread from the middle of the field to its rim.
pub fn Glow.set_mood(edit self, mood: F32) {
  claim @has_goals_of(old self)

  @mood = mood
  for turn, edit strand in @strands { strand.wait = field.spot_of(hand_of(turn)).length() * 0.3 }
}

// From now on the trails ease toward this pattern's arcs, and these hues.
pub fn Glow.set_goals(edit self, pattern: Pattern, circuits: Circuits, take hues: Hues) {
  proved require hues.suit(pattern)
  claim @shows(pattern) and identical(@hues, hues) and identical(@mood, old @mood)

  @hues = hues
  if pattern.length != @length {
    @strands = List.filled_by(turn_count(pattern.length), turn => {
      @strands[turn_at(hand_of(turn), beat_of(turn), @length)]
    })

    @length = pattern.length
  }

  for turns in circuits.loops { stagger(edit @strands, pattern, turns) }
  for turn, throw in pattern.throws {
    shape = throw.shape()
    if shape == @strands[turn].throw { continue }
    if is_alone(@strands, @length, turn) {
      @afterimages.push(Afterimage { trail: Trail { ..@strands[turn].trail(), span: whole_span } })
    }

    edit strand = @strands[turn]
    (strand.throw, strand.arc, strand.flash) = (shape, Arc.of(shape), 1.0)
  }

  share_trails(edit @strands, pattern)
}

// Only the last throw to leave a trail leaves an afterimage, or that would be too bright.
fn is_alone(strands: [Strand], length: Length, turn: Turn) -> Bool {
  for beat in 2..length by 2 {
    other = turn_at(hand_of(turn), beat_of(turn) + beat, length)
    if strands[other].throw == strands[turn].throw { return false }
  }

  true
}

spec fn have_same_arcs(strands: [Strand], others: [Strand]) -> Bool {
  strands.size == others.size and every turn, strand in strands {
    strand.throw == others[turn].throw and identical(strand.arc, others[turn].arc)
  }
}

// Each throw lights its trail from its own beat until the next that shares it.
fn share_trails(edit strands: [Strand], pattern: Pattern) {
  claim have_same_arcs(strands, old strands)

  for turn, edit strand in strands {
    next = picking.first_on_trail(pattern, turn, (pair_of(turn) + 1) % (pattern.length / 2))
    strand.first = picking.first_on_trail(pattern, turn, 0)
    strand.shown.turn = F32(beat_of(turn))
    strand.shown.span = if next == turn {
      whole_span
    } else {
      F32((beat_of(next) - beat_of(turn)).floor_mod(pattern.length))
    }
  }
}

// However long a circuit is, its new color gets round it in two seconds.
fn stagger(edit strands: [Strand], pattern: Pattern, turns: [Turn]) {
  claim have_same_arcs(strands, old strands)

  first = turns.find_where(turn => pattern.throws[turn].shape() != strands[turn].throw) else return
  seconds_per_turn = min(0.1, 2.0 / F32(turns.size))
  for k in 0..turns.size {
    edit strand = strands[turns[(first + k) % turns.size]]
    if strand.wait <= 0.0 { strand.wait = F32(k) * seconds_per_turn }
  }
}

pub fn Glow.step(edit self, seconds: F32) {
  claim @has_goals_of(old self) and identical(@mood, old @mood)

  (swing, tint, fade) = (eased(seconds, 7.0), eased(seconds, 5.0), eased(seconds, 2.5))
  for turn, edit strand in @strands {
    strand.shown.arc.swing_toward(strand.arc, swing)
    strand.wait = max(strand.wait - seconds, 0.0)
    strand.flash -= strand.flash * fade
    if strand.wait == 0.0 {
      strand.shown.color =
        strand.shown.color.mix(palette.color_of(@hues.by_turn[turn], @mood), tint)
    }
  }

  for edit image in @afterimages { image.seconds_left -= seconds }
  @afterimages.retain(image => image.seconds_left > 0.0)
}

// Brings out the throw that the viewer is following and the rest of its circuit, and dims the
// others. Throws to oneself step back once anyone is passing, and a few passes get more light each
// than a field full of them.
pub fn Glow.emphasize(edit self, circuits: Circuits, followed: Turn?, seconds: F32) {
  claim @has_goals_of(old self) and identical(@mood, old @mood)

  part = eased(seconds, if followed is none { 2.5 } else { 9.0 })
  passes = F32(@strands.count(strand => strand.throw.is_pass())) / F32(@length / 2)
  foreground = mix(2.0, 1.0, saturate(passes / 220.0))
  background = mix(0.7, 0.22, saturate(passes / 12.0))
  for turn, edit strand in @strands {
    usual = if strand.throw.is_pass() { foreground } else { background }
    goal: F32 = match followed {
      none => usual
      some(other) if other == turn => 3.0
      some(other) if circuits.numbers[other] == circuits.numbers[turn] => 2.0
      else => usual * 0.17
    }

    strand.emphasis += (goal - strand.emphasis) * part
  }
}

// How much of a gap closes in this time.
fn eased(seconds: F32, rate: F32) -> F32 { 1.0 - exp(-seconds * rate) }

// Each turn's trail, in order, and then the afterimages.
pub fn Glow.trails(self) -> List<Trail> {
  @strands.map(strand => strand.trail()) + @afterimages.map(image => image.faded())
}

// Gives a lit throw the whole of a trail that it shares. The other throws' clubs keep their own
// colors, so this is done to `trails()` after those have been read.
pub fn Glow.light_whole_trails(self, edit trails: [Trail]) {
  var brightest = List.filled_by(@strands.size, turn => turn)
  for turn, strand in @strands {
    edit leader = brightest[strand.first]
    if strand.emphasis > @strands[leader].emphasis { leader = turn }
  }

  for turn, strand in @strands {
    leader = @strands[brightest[strand.first]]
    if leader.emphasis <= strand.emphasis { continue }
    (lit, part) = (leader.trail(), saturate(leader.emphasis - strand.emphasis))
    edit trail = trails[turn]
    (trail.color, trail.width) =
      (trail.color.mix(lit.color, part), mix(trail.width, lit.width, part))
  }
}

fn Strand.trail(self) -> Trail {
  color = @shown.color * (@emphasis + @flash) + gray(@flash * 0.3 + max(@emphasis - 2.0, 0.0) * 0.3)
  Trail { ..@shown, color, width: max(@emphasis * 0.6, 1.0) }
}

fn Afterimage.faded(self) -> Trail {
  Trail { ..@trail, color: @trail.color * (0.5 * (@seconds_left / afterimage_seconds).powi(2)) }
}
