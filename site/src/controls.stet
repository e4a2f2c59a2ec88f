// The player's hand, as the pointer, any touches or the arrow keys move it.
import ./pose { Spot }
import ./rules/hand { Gesture, Hand }
import ./rules/point { Point }

const trail_ticks = 45

pub var hand = Hand()

// Where the hand has been lately, oldest first.
pub var trail: List<Point> = []

// Where each pointer was last seen, by its id, while it's over the page or touching it.
var last_seen = Map<Int, Spot>()
var held_keys = Set<Text>()

// What has been done since the last tick.
var gesture = Gesture {}

pub fn find_pointer(event: PointerEvent) {
  @last_seen[event.id] = Spot { x: event.client_x, y: event.client_y }
}

pub fn move_pointer(event: PointerEvent) {
  if @last_seen.get(event.id) is some(last) {
    @gesture.across += event.client_x - last.x
    @gesture.down += event.client_y - last.y
  }

  find_pointer(event)
}

pub fn lose_pointer(event: PointerEvent) { _ = @last_seen.swap_remove(event.id) }

pub fn hold_key(key: Str) { @held_keys.add(key) }

pub fn release_key(key: Str) {
  // A Mac doesn't report a key that's let go while Command is down.
  if key == "Meta" { let_go() } else { @held_keys.swap_remove(key) }
}

// Forgets what the page can no longer be sure of. A key that's still down is back when it repeats.
fn let_go() {
  @held_keys = Set<Text>()
  @last_seen = Map<Int, Spot>()
}

// Nothing is reported from another window, another page or the browser's menu.
task let_go_on_leaving {
  loop {
    await Window.wait_for(["blur", "visibilitychange", "pagehide", "contextmenu"])
    let_go()
  }
}

fn axis(backward: Str, forward: Str) -> Int {
  (if @held_keys.has(forward) { 1 } else { 0 }) - (if @held_keys.has(backward) { 1 } else { 0 })
}

// Moves the hand, and returns what moved it.
pub fn tick() -> Gesture {
  @gesture.keys = Point { x: axis("ArrowLeft", "ArrowRight"), y: axis("ArrowUp", "ArrowDown") }
  @hand.tick(@gesture)
  @trail.push(@hand.at)
  if @trail.size > trail_ticks { _ = @trail.remove(0) }
  replace(edit @gesture, Gesture {})
}

pub fn set_hand(take next: Hand) { @hand = next }

pub fn center_hand() {
  @hand = @hand.centered()
  @gesture = Gesture {}
  @trail = []
}
