// Opens the page, and reads back what it says and keeps.
import test_tabs { BrowserTab, css, open_blank_tab, wait }
import ../figures { Figure }
import ../keepsake { throws_in }
import ../pattern { Length, Throw }
import ../show { storage_key }
import ./screens { Screen, desk }

// The page has a GPU, and ten frames a second. Drawing is slow, so none is done until a test asks
// for it. A viewer who wants less motion finds the field paused.
pub fn open(screen: Screen = desk, kept: Text? = none, is_paused: Bool = false) -> BrowserTab {
  tab = open_blank_tab()
  tab.add_gpu()
  if screen.has_touch { tab.add_touch_screen() }
  tab.resize(screen.width, screen.height)
  tab.set_reduced_motion(is_paused)
  tab.set_frame_rate(10)
  tab.set_gpu_drawing(false)
  if kept is some(text) { tab.store(:local, storage_key, text) }
  tab.visit("/")
  wait(200ms)
  tab
}

// The figure is fully learned. That's at once in a pause, and otherwise takes a while.
pub fn open_figure(
  figure: Figure,
  length: Length = 2,
  screen: Screen = desk,
  is_paused: Bool = true,
) -> BrowserTab {
  tab = open(screen, is_paused: is_paused)
  tab.click(figure.title)
  if not is_paused { wait(11s) }
  if length != 2 { tab.click("Length {length}") }
  tab
}

pub fn reload(tab: BrowserTab) {
  tab.reload()
  wait(300ms)
}

pub fn hold_key(tab: BrowserTab, key: Str, repeats: Int) {
  tab.key_down(key)
  for _ in 0..repeats { tab.key_repeat(key) }
  tab.key_up(key)
}

pub fn heading(tab: BrowserTab) -> List<Text> { tab.texts(css("hgroup p")) }

pub fn has_circuits(tab: BrowserTab, count: Int) -> Bool {
  circuits = if count == 1 { "1 circuit" } else { "{count} circuits" }
  heading(tab) == ["330 jugglers · 990 clubs · {circuits}"]
}

pub fn caption(tab: BrowserTab) -> List<Text> { tab.texts(css(".caption")) }

pub fn part(tab: BrowserTab) -> List<Text> { tab.texts(css(".part p")) }

// The throw that's marked in the part.
pub fn marked(tab: BrowserTab) -> List<Text> { tab.texts(css(".part mark")) }

// The figure whose button is pressed, if there is one.
pub fn named(tab: BrowserTab) -> List<Text> {
  tab.texts(css("[aria-label=Figures] [aria-pressed=true]"))
}

// The chosen length, and the chosen pair of beats if there is one.
pub fn meter(tab: BrowserTab) -> List<Text> { tab.texts(css(".meter [aria-pressed=true]")) }

// Each notice's words, without the button that dismisses it.
pub fn notices(tab: BrowserTab) -> List<Text> {
  tab.texts(css(".toasts [data-kind]")).map(text => text.replace(" ×", ""))
}

pub const spread_to_60 = "60 jugglers now have that part."

pub fn kept_text(tab: BrowserTab) -> Text? { tab.stored(:local, storage_key) }

pub fn kept_throws(tab: BrowserTab) -> List<Throw> {
  throws_in(kept_text(tab) else panic("nothing is kept"))
}
