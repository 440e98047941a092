// "Next pond" and a winning Cast put other controls under the finger. So for a moment, a second
// click or tap on the same spot takes no hint and undoes no spell.

const moment_ms = 1000.0

// A finger doesn't come down on quite the same pixel twice.
const spot_radius = 24.0

// Its place is in the window and not in the page, which may scroll under the finger.
data Tap { x: F64, y: F64, ms: F64 }

var guarded: List<Tap> = []

pub fn guard_spot(event: PointerEvent) {
  tap = tap_of(event) else return
  @guarded.retain(earlier => tap.is_soon_after(earlier))
  @guarded.push(tap)
}

pub fn is_repeat(event: PointerEvent) -> Bool {
  tap = tap_of(event) else return false
  @guarded.any(earlier => tap.is_soon_after(earlier) and tap.is_near(earlier))
}

// This is none for a click that comes from a key.
fn tap_of(event: PointerEvent) -> Tap? {
  if event.click_count == 0 { return none }
  Tap { x: event.client_x, y: event.client_y, ms: event.time_stamp }
}

fn Tap.is_soon_after(self, earlier: Tap) -> Bool { @ms - earlier.ms <= moment_ms }

fn Tap.is_near(self, other: Tap) -> Bool { (@x - other.x).hypot(@y - other.y) <= spot_radius }
