// What each box shows of a round. It has no vars or views, so that its claims can be proved.
import ./pose { Pose, shut, stagger_ticks, switching_off, waving }
import ./rules/point { Point }
import ./rules/round { BoxId }
import ./rules/session { Session }

// `hand` is where the hand is now, and `ticks` is the time since the pick.
pub fn pose_in(session: Session, box: BoxId, hand: Point, ticks: Int) -> Pose {
  claim if session.verdict is none and not session.round.is_over() {
    identical(result, waving(session.round.finger(box)))
  }

  finger = session.round.finger(box)
  verdict = session.verdict else {
    return if session.round.is_over() { shut(finger, :watchful) } else { waving(finger) }
  }

  if verdict.outcome == :unscored { return shut(finger, :puzzled) }
  if box == session.round.obedient { return waving(hand, mood: :caught) }
  switching_off(finger, ticks - stagger_ticks * box)
}

// Until a pick is scored, two boxes whose fingers are in the same place look the same, whichever of
// them is obedient and wherever the hand is.
pub proof fn only_its_finger_marks_a_box_out(
  one: Session,
  other: Session,
  boxes: (BoxId, BoxId),
  hands: (Point, Point),
  ticks: Size,
) {
  require one.verdict == other.verdict and (one.verdict?.outcome else :unscored) == :unscored
  require one.round.is_over() == other.round.is_over()
  require one.round.finger(boxes.0) == other.round.finger(boxes.1)
  claim identical(pose_in(one, boxes.0, hands.0, ticks), pose_in(other, boxes.1, hands.1, ticks))
}

// Even after the pick, a decoy's pose has nothing of the hand in it.
pub proof fn decoys_never_show_the_hand(
  session: Session,
  box: BoxId,
  hands: (Point, Point),
  ticks: Size,
) {
  require box != session.round.obedient
  claim identical(pose_in(session, box, hands.0, ticks), pose_in(session, box, hands.1, ticks))
}
