// The latest press of a pointer or a key. One that ends a refused entry is spent on that, since it
// might otherwise take the card away, and the reason with it.
import browser

pub var is_pointer_down = false
var is_spent = false

// These listeners capture, so they hear a press before it can end an entry.
task follow {
  window.on_pointerdown(_ => (@is_pointer_down, @is_spent) = (true, false), capture: true)
  window.on_pointerup(_ => @is_pointer_down = false, capture: true)
  window.on_pointercancel(_ => @is_pointer_down = false, capture: true)
  window.on_keydown(_ => (@is_pointer_down, @is_spent) = (false, false), capture: true)
  await sleep(forever)
}

pub fn spend() { @is_spent = true }

// This only says no once, since a screen reader may click with no press of a pointer or a key.
pub fn may_act() -> Bool { not replace(edit @is_spent, false) }
