// A finger that has just landed may be the first of a pinch. So what a tool does is held back until
// that's known, and not undone afterward, since by then the town may have acted on it.
import ./world { Mark }

// It's a pinch if a second finger lands within this many milliseconds of one that's still down.
pub const pinch_ms = 250

pub data Finger { id: Int, landed: F64 }

// `first` is a finger that may yet start a pinch. A change returns the marks that can now be made.
pub type Holdback { first: Finger? = none, held: List<Mark> = [] }
  // Nothing is left waiting once there can be no pinch.
  claim @first is not none or @held.is_empty()

pub fn Holdback.new() -> Holdback { Holdback {} }

pub fn Holdback.is_pinch(self, second: Finger) -> Bool {
  @first is some(first) and second.landed - first.landed <= F64(pinch_ms)
}

pub fn Holdback.land(edit self, finger: Finger) -> List<Mark> {
  claim if old @is_pinch(finger) { result.is_empty() } else { identical(result, old @held) }
  claim @held.is_empty() and identical(@first, some(finger))

  if @is_pinch(finger) { @held.clear() }
  marks = @release()
  @first = finger
  marks
}

pub fn Holdback.add(edit self, take mark: Mark) -> List<Mark> {
  claim identical(result + @held, old @held + [mark])
  claim result.is_empty() == (@first is not none) and identical(@first, old @first)

  if @first is none { return [mark] }
  @held.push(mark)
  []
}

pub fn Holdback.lift(edit self, id: Int) -> List<Mark> {
  claim identical(result + @held, old @held)
  claim if old @first?.id == id { @first is none } else { identical(self, old self) }

  if @first?.id == id { @release() } else { [] }
}

// Call this once it's too late for a second finger.
pub fn Holdback.release(edit self) -> List<Mark> {
  claim identical(result, old @held) and @first is none

  @first = none
  replace(edit @held, [])
}
