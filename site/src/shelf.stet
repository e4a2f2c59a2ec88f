// The row of boxes.
import ./controls
import ./doodle { doodle }
import ./game
import ./machine { Machine }
import ./pose { Pose, waving }
import ./rules/round { BoxId, box_count }

// This one follows the pointer on the first screen.
const greeter = 3

fn pose_of(box: BoxId) -> Pose {
  waving(if box == greeter { controls.hand.at } else { doodle(box, game.ticks) })
}

pub view Shelf() {
  <div class="shelf" role="group" aria-label="The shelf">
    for box in 0..box_count {
      <div class="place"><Machine box={box} pose={pose_of(box)}/></div>
    }
  </div>
}
