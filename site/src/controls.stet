// The words and the buttons that lie over the picture.
import icons { Icon }
import ./captions
import ./figures { Figure }
import ./pattern { juggler_count }
import ./show

pub view Heading() {
  live circuit_count = show.world.circuits.loops.size
  live club_count = show.world.pattern.throws.sum(throw => throw.beats) / 2

  <hgroup>
    <h1>"A Field of Jugglers"</h1>
    <p>
      "{juggler_count} jugglers · {@club_count} clubs · {@circuit_count.with_noun("circuit", "circuits")}"
    </p>
  </hgroup>
}

pub view Caption() {
  live words = captions.of(show.world)

  <p class="caption">{@words}</p>
}

pub view Toolbar() {
  live chosen = show.world.figure

  <div class="toolbar">
    <div class="segmented" role="group" aria-label="Figures">
      for figure in Figure.all {
        <button aria-pressed={@chosen == figure} on.click={show.learn(:named(figure))}>
          {figure.title}
        </button>
      }
    </div>
    <div class="segmented" role="group" aria-label="Tools">
      <button on.click={show.learn(:invented)}><Icon name={icons.sparkles}/>"Invent"</button>
      <button aria-pressed={show.world.tour is not none} on.click={show.toggle_tour()}>
        <Icon name={icons.repeat}/>"Tour"
      </button>
      <button aria-pressed={show.is_mirrored} on.click={show.toggle_mirror()}>
        <Icon name={icons.snowflake}/>"Mirror"
      </button>
      <button aria-label="Undo" disabled={not show.world.history.can_undo()} on.click={show.undo()}>
        <Icon name={icons.undo_2}/>
      </button>
      <button aria-label="Redo" disabled={not show.world.history.can_redo()} on.click={show.redo()}>
        <Icon name={icons.redo_2}/>
      </button>
    </div>
  </div>
}
