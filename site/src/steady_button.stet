// A button that a wiggling hand doesn't press by accident.
import ./pose { Spot }

// A press that ever strays farther than this many pixels is a wiggle with the button held.
const click_slack = 16.0

type Press = unseen | began_at(Spot) | strayed

// This is measured in the window, since the button may move while it's held.
fn spot_of(event: PointerEvent) -> Spot { Spot { x: event.client_x, y: event.client_y } }

pub view SteadyButton(children: view(), on.press, ...button) {
  var press = Press.unseen

  fn follow(event: PointerEvent) {
    :began_at(start) = @press else return
    if (spot_of(event) - start).length() > click_slack { @press = :strayed }
  }

  fn click(event: PointerEvent) {
    is_by_key = event.click_count == 0
    if is_by_key or @press is not :strayed { on.press() }
  }

  <button
    ...
    on.pointerdown={@press = :began_at(spot_of(event))}
    on.pointermove={follow(event)}
    on.click={click(event)}
  >
    children()
  </button>
}
