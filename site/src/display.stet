// Whether the page has a GPU to show the field with.
import gpu
import ./pointer

// The page is `waiting` until the browser has answered, at first and after it takes a GPU away. The
// controls stay meanwhile, so that they don't flicker if there's one to be had. Where they're
// hidden, the page says that it needs WebGPU.
pub table State | shows_field: Bool | shows_controls: Bool {
  waiting       | false             | true
  has_gpu       | true              | true
  has_none      | false             | false
}

pub var state = State.waiting

pub fn is_seen() -> Bool { @state.shows_field }

// A browser may take its GPU away, as after a long sleep, and then have none for a while.
task find_gpu {
  loop {
    if await gpu.start() {
      @state = :has_gpu
      await gpu.lost()
      @state = :waiting
      pointer.let_go()
    } else {
      @state = :has_none
    }

    await sleep(2s)
  }
}
