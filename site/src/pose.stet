// How a machine holds itself, in the units of its drawing.
import ./rules/point { Point, reach }

pub data Spot { x: F64, y: F64 }
pub Spot is vector

pub fn Spot.length(self) -> F64 { @x.hypot(@y) }
pub fn Spot.degrees(self) -> F64 { @y.atan2(@x).to_degrees() }
fn Spot.toward(self, other: Spot, share: F64) -> Spot { self + (other - self) * share }
pub fn Spot.written(self) -> Text { "{@x.to_fixed(1)} {@y.to_fixed(1)}" }

// The fingertip moves in a circle that just misses the switch.
const middle = Spot { x: 140.0, y: 98.0 }
const radius = 64.0

const shoulder = Spot { x: 88.0, y: 214.0 }
const pointed_at = Spot { x: 320.0, y: 230.0 }
const glove_length = 59.0

const before_switch = Spot { x: 152.0, y: 163.0 }
const past_switch = Spot { x: 185.0, y: 169.0 }

// How long a finger takes to reach its switch, and how long after its neighbor each one sets off.
pub const switch_off_ticks = 38
pub const stagger_ticks = 9

pub type Mood = sly | watchful | puzzled | caught | asleep

pub data Pose { mood: Mood, tip: Spot = middle, is_arm_out: Bool = false }

fn on_drawing(finger: Point) -> Spot {
  middle + Spot { x: F64(finger.x), y: F64(finger.y) } * (radius / F64(reach))
}

pub fn waving(finger: Point, mood: Mood = :sly) -> Pose {
  Pose { mood, tip: on_drawing(finger), is_arm_out: true }
}

// The arm is put away, but the eyes still follow `finger`.
pub fn shut(finger: Point, mood: Mood) -> Pose { Pose { mood, tip: on_drawing(finger) } }

// The finger lines up with the switch, pushes it over, and goes back in its box.
pub fn switching_off(finger: Point, ticks: Int) -> Pose {
  tip = on_drawing(finger)
    .toward(before_switch, share_of(ticks, 0, 30))
    .toward(past_switch, share_of(ticks, 32, switch_off_ticks + 3))
  Pose { mood: if ticks < switch_off_ticks { :sly } else { :asleep }, tip, is_arm_out: ticks < 60 }
}

// Rises smoothly from 0 at `start` to 1 at `end`.
fn share_of(ticks: Int, start: Int, end: Int) -> F64 {
  share = (F64(ticks - start) / F64(end - start)).clamp(0.0, 1.0)
  share * share * (3.0 - 2.0 * share)
}

pub fn Pose.is_on(self) -> Bool { @mood != :asleep }

// How far the pupils are from the middle of the eyes.
pub fn Pose.gaze(self) -> Spot { (@tip - middle) * (4.5 / radius) }

pub data Arm { shoulder: Spot, elbow: Spot, wrist: Spot, glove_degrees: F64 }

// The arm is telescopic, so its elbow straightens as it reaches but never swings far out.
pub fn Pose.arm(self) -> Arm {
  pointing = pointed_at - @tip
  wrist = @tip - pointing * (glove_length / pointing.length())
  span = wrist - shoulder
  bend = 58.0 - 0.13 * span.length()
  sideways = Spot { x: span.y, y: -span.x } * (bend / span.length())
  Arm {
    shoulder,
    elbow: shoulder + span * 0.58 + sideways,
    wrist,
    glove_degrees: pointing.degrees(),
  }
}
