// What the boxes do before they have anything of the player's to copy.
import ./rules/point { Point, nearest }
import ./rules/round { BoxId }

// The waves have unrelated lengths, so the loops that they make never quite repeat.
pub fn doodle(box: BoxId, tick: Int) -> Point {
  time = F64(tick) * (0.021 + 0.003 * F64(box)) + 9.0 * F64(box)
  nearest(
    4_800.0 * time.sin() + 2_200.0 * (2.7 * time).sin(),
    4_800.0 * (1.37 * time).cos() + 2_200.0 * (3.1 * time).sin(),
  )
}
