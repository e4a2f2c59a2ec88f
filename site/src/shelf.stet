// The row of boxes.
import ./controls
import ./doodle { doodle }
import ./game { greeter }
import ./machine { Machine, character }
import ./pose { Pose, shut, switching_off, waving }
import ./rules/round { BoxId, box_count }
import ./staging { pose_in }
import ./steady_button { SteadyButton }

fn pose_of(box: BoxId) -> Pose {
  hand = controls.hand.at
  match game.stage {
    :welcome if box == greeter => waving(hand)
    :welcome if game.dismissed.get(box) is some(tick) =>
      switching_off(doodle(box, tick), game.ticks - tick)
    :welcome => waving(doodle(box, game.ticks))
    :warming_up(_, _) => if box == greeter {
      waving(hand, mood: :caught)
    } else {
      shut(hand, :watchful)
    }
    :ready(_, _) => shut(hand, :sly)
    :results(_) => shut(hand, :asleep)
    :playing(session, _) => pose_in(session, box, hand, game.ticks)
  }
}

pub view Shelf() {
  <div class="shelf" role="group" aria-label="The shelf">
    for box in 0..box_count {
      <div class="place">
        <Machine box={box} pose={pose_of(box)}/>
        if game.can_pick(box) { <PickButton box={box}/> }
        if game.stage is :playing(session, _) and session.scored_verdict() is some(verdict) {
          <Tag is_obedient={box == session.round.obedient} is_picked={box == verdict.pick}/>
        }
      </div>
    }
  </div>
}

view PickButton(box: BoxId) {
  <SteadyButton
    class="plain pick"
    aria-label="Pick {character(box).title}"
    aria-keyshortcuts="{box + 1}"
    on.press={game.pick(box)}
  >
    <span class="key">"{box + 1}"</span>
  </SteadyButton>
}

view Tag(is_obedient: Bool, is_picked: Bool) {
  if is_obedient {
    <span class="tag yours">
      if is_picked { "✓ You!" } else { "This was you" }
    </span>
  } else if is_picked {
    <span class="tag mistaken">"✗ A replay"</span>
  }
}
