// The latest press of a pointer or a key.
import browser
import ./look

pub var is_pointer_down = false

// These listeners capture, so they hear a press before it can end an entry and pin its card.
task follow {
  window.on_pointerdown(_ => begin(is_pointer: true), capture: true)
  window.on_keydown(_ => begin(is_pointer: false), capture: true)
  window.on_pointerup(_ => @is_pointer_down = false, capture: true)
  window.on_pointercancel(_ => @is_pointer_down = false, capture: true)
  await sleep(forever)
}

fn begin(is_pointer: Bool) {
  @is_pointer_down = is_pointer
  look.unpin_card()
}
