// The row of boxes.
import ./controls
import ./doodle { doodle }
import ./game
import ./machine { Machine }
import ./pose { Pose, shut, waving }
import ./rules/round { BoxId, box_count }

// Before the rounds begin, this is the one that follows the hand.
const greeter = 3

fn pose_of(box: BoxId) -> Pose {
  hand = controls.hand.at
  match game.stage {
    :welcome => waving(if box == greeter { hand } else { doodle(box, game.ticks) })
    :warming_up(_) => if box == greeter { waving(hand) } else { shut(hand, :watchful) }
    :ready(_) => shut(hand, :sly)
  }
}

pub view Shelf() {
  <div class="shelf" role="group" aria-label="The shelf">
    for box in 0..box_count {
      <div class="place"><Machine box={box} pose={pose_of(box)}/></div>
    }
  </div>
}
