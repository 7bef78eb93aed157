// The words and the buttons that lie over the picture.
import icons { Icon }
import page
import ./attention
import ./captions
import ./figures { Figure }
import ./notation
import ./opening { Buttons, Panel }
import ./pattern { juggler_count, lengths }
import ./pointer
import ./requests
import ./show
import ./tools { Tool }

// Where the buttons are now. They're drawn whenever there's a GPU, so this only panics if one of
// these classes has been renamed.
pub fn measure_buttons() -> Buttons {
  panels = [box_of(".lengths"), box_of(".pairs")].map(box => {
    Panel { left: F32(box.x), right: F32(box.x + box.width), bottom: F32(box.y + box.height) }
  })

  Buttons { panels, toolbar_top: F32(box_of(".toolbar").y) }
}

fn box_of(selector: Str) -> page.Rect { page.rect(selector) else panic("a control isn't drawn") }

pub view Heading() {
  live circuit_count = show.world.circuits.loops.size
  live club_count = show.world.pattern.count_clubs()

  <hgroup>
    <h1>"A Field of Jugglers"</h1>
    <p>
      "{juggler_count} jugglers · {@club_count} clubs · {@circuit_count.with_noun("circuit", "circuits")}"
    </p>
  </hgroup>
}

// The pattern's length, and the pair of beats whose throws are picked. The pairs have the same room
// at every length, so that a change of length doesn't move the view.
pub view Meter() {
  live present = show.world.pattern.length
  live chosen = show.world.pair

  <div class="meter lengths">
    <span id="length-label">"Length"</span>
    <div class="segmented" role="group" aria-labelledby="length-label">
      for length in lengths {
        <MeterButton
          aria-label="Length {length}"
          aria-pressed={length == @present}
          on.choose={requests.make(:length(length))}
        >
          "{length}"
        </MeterButton>
      }
    </div>
  </div>
  <div class="meter pairs">
    if @present > 2 {
      <span id="pair-label">"Beats"</span>
      <div class="segmented" role="group" aria-labelledby="pair-label">
        for pair in 0..@present / 2 {
          beats = "{2 * pair + 1}–{2 * pair + 2}"
          <MeterButton
            aria-label="Beats {beats}"
            aria-pressed={pair == @chosen}
            on.choose={requests.make(:pair(pair))}
          >
            {beats}
          </MeterButton>
        }
      </div>
    }
  </div>
}

// A second finger's tap sends no click, so while a finger holds a throw this acts on the press.
view MeterButton(children: view(), on.choose, ...button) {
  <button on.click={on.choose()} on.pointerdown={if pointer.is_held_by_finger { on.choose() }} ...>
    children()
  </button>
}

pub view Part() {
  live notes = if attention.marked is some(pick) {
    notation.shown(show.world, pick.thrower)
  } else {
    []
  }

  if not @notes.is_empty() {
    <div class="part">
      <span>"Part"</span>
      <p>
        for beat, note in @notes key beat {
          if beat > 0 { " " }
          if note.is_marked { <mark>{note.text()}</mark> } else { {note.text()} }
        }
      </p>
    </div>
  }
}

pub view Caption() {
  live words = captions.of(show.world, is_held_by_finger: pointer.is_held_by_finger)

  <div class="prompt">
    if pointer.is_held_by_finger {
      <div class="heights" role="group" aria-label="Height">
        <HeightButton steps={1}><Icon name={icons.arrow_up}/>"Higher"</HeightButton>
        <HeightButton steps={-1}><Icon name={icons.arrow_down}/>"Lower"</HeightButton>
      </div>
    }
    <p class="caption">{@words}</p>
  </div>
}

// A browser sends no click for a tap while another finger is down, so this acts on the press.
view HeightButton(steps: Int, children: view()) {
  <button on.pointerdown={requests.make(:height(steps))}>children()</button>
}

pub view Toolbar() {
  live chosen = show.world.figure

  <div class="toolbar">
    <div class="segmented" role="group" aria-label="Figures">
      for figure in Figure.all {
        <button aria-pressed={@chosen == figure} on.click={requests.make(:figure(figure))}>
          {figure.title}
        </button>
      }
    </div>
    <div class="segmented" role="group" aria-label="Tools">
      <ToolButton tool={:invent}>
        <Icon name={icons.sparkles}/><span class="wide-only">"Invent"</span>
      </ToolButton>
      <ToolButton tool={:tour} aria-pressed={show.world.tour is not none}>
        <Icon name={icons.repeat}/><span class="wide-only">"Tour"</span>
      </ToolButton>
      <ToolButton tool={:mirror} aria-pressed={show.world.is_mirrored}>
        <Icon name={icons.snowflake}/><span class="wide-only">"Mirror"</span>
      </ToolButton>
      <ToolButton tool={:undo} disabled={not show.world.history.can_undo()}>
        <Icon name={icons.undo_2}/>
      </ToolButton>
      <ToolButton tool={:redo} disabled={not show.world.history.can_redo()}>
        <Icon name={icons.redo_2}/>
      </ToolButton>
      <ToolButton tool={:pause} aria-pressed={show.world.is_paused}>
        <Icon name={icons.pause}/>
      </ToolButton>
      <ToolButton tool={:help}><Icon name={icons.info}/></ToolButton>
    </div>
  </div>
}

view ToolButton(tool: Tool, children: view(), ...button) {
  <button aria-label={tool.label} data-tip={tool.tip} on.click={requests.make(:tool(tool))} ...>
    children()
  </button>
}
