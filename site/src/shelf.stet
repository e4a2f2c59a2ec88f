// The row of boxes.
import ./controls
import ./doodle { doodle }
import ./game { greeter }
import ./machine { Machine, character }
import ./pose { Pose, Spot, shut, switching_off, waving }
import ./rules/round { BoxId, box_count }
import ./staging { pose_in }

fn pose_of(box: BoxId) -> Pose {
  hand = controls.hand.at
  match game.stage {
    :welcome if box == greeter => waving(hand)
    :welcome if game.dismissed.get(box) is some(tick) =>
      switching_off(doodle(box, tick), game.ticks - tick)
    :welcome => waving(doodle(box, game.ticks))
    :warming_up(_) => if box == greeter {
      waving(hand, mood: :caught)
    } else {
      shut(hand, :watchful)
    }
    :ready(_) => shut(hand, :sly)
    :results(_) => shut(hand, :asleep)
    :playing(session) => pose_in(session, box, hand, game.ticks)
  }
}

pub view Shelf() {
  <div class="shelf" role="group" aria-label="The shelf">
    for box in 0..box_count {
      <div class="place">
        <Machine box={box} pose={pose_of(box)}/>
        if game.can_pick(box) { <PickButton box={box}/> }
        if game.stage is :playing(session) and session.scored_verdict() is some(verdict) {
          <Tag is_obedient={box == session.round.obedient} is_picked={box == verdict.pick}/>
        }
      </div>
    }
  </div>
}

// A press that ever strays farther than this many pixels is a wiggle with the button held, and not
// a pick.
const click_slack = 16.0

type Press = unseen | began_at(Spot) | strayed

view PickButton(box: BoxId) {
  var press = Press.unseen

  fn follow(event: PointerEvent) {
    :began_at(start) = @press else return
    if (Spot { x: event.x, y: event.y } - start).length() > click_slack { @press = :strayed }
  }

  fn click(event: PointerEvent) {
    is_by_key = event.click_count == 0
    if is_by_key or @press is not :strayed { game.pick(box) }
  }

  <button
    class="plain pick"
    aria-label="Pick {character(box).title}"
    aria-keyshortcuts="{box + 1}"
    on.pointerdown={@press = :began_at(Spot { x: event.x, y: event.y })}
    on.pointermove={follow(event)}
    on.click={click(event)}
  >
    <span class="key">"{box + 1}"</span>
  </button>
}

view Tag(is_obedient: Bool, is_picked: Bool) {
  if is_obedient {
    <span class="tag yours">
      if is_picked { "✓ You!" } else { "This was you" }
    </span>
  } else if is_picked {
    <span class="tag mistaken">"✗ A replay"</span>
  }
}
