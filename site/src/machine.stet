// The drawing of one box. Its colors and its transitions are in machine.css.
import ./pose { Mood, Pose, Spot }
import ./rules/round { BoxId }

pub table Character | title: Str | paint: Literal {
  mabel             | "Mabel"    | "#ee7b62"
  otto              | "Otto"     | "#f4b73f"
  pip               | "Pip"      | "#8fd0a0"
  wanda             | "Wanda"    | "#7fb6ea"
  gus               | "Gus"      | "#c7a0e6"
}

pub fn character(box: BoxId) -> Character { Character.all[box] }

table mouth(mood: Mood) -> Str {
  :sly      => "M 108 254 q 14 6 25 -4"
  :watchful => "M 111 255 h 18"
  :puzzled  => "M 106 256 q 5 -6 9 0 t 9 0 t 9 0"
  :caught   => "M 105 249 h 30 a 15 13 0 0 1 -30 0 z"
  :asleep   => "M 116 255 a 4 4 0 1 0 8 0 a 4 4 0 1 0 -8 0"
}

pub view Machine(box: BoxId, pose: Pose) {
  <svg
    class="machine {pose.mood.name}"
    class.open={pose.is_arm_out}
    class.off={not pose.is_on()}
    viewBox="0 -22 240 322"
    aria-hidden="true"
  >
    <g class="lid">
      <rect x="44" y="187" width="88" height="10" rx="4" fill={character(box).paint}/>
    </g>
    <Arm pose={pose}/>
    <g class="lever">
      <path class="outline" d="M 178 196 v -24"/>
      <path class="steel" d="M 178 196 v -24"/>
      <circle cx="178" cy="169" r="7.5"/>
    </g>
    <path class="brass" d="M 163 197 a 15 11 0 0 1 30 0 z"/>
    <Case box={box}/>
    <Face mood={pose.mood} gaze={pose.gaze()}/>
    if pose.mood == :asleep and not pose.is_arm_out {
      <text class="snore" x="96" y="168">"z" <tspan dx="3" dy="-14">"Z"</tspan></text>
    }
  </svg>
}

view Arm(pose: Pose) {
  live arm = pose.arm()
  live upper = "M {@arm.shoulder.written()} L {@arm.elbow.written()}"
  live lower = "M {@arm.elbow.written()} L {@arm.wrist.written()}"

  <g class="arm">
    <path class="outline" d={@lower}/>
    <path class="steel" d={@lower}/>
    <path class="outline thick" d={@upper}/>
    <path class="steel thick" d={@upper}/>
    <path class="ribs" d={@upper}/>
    <g transform="translate({@arm.elbow.written()})">
      <circle class="brass" r="10"/>
      <circle class="rivet" r="3"/>
    </g>
    // The glove is drawn pointing right, with its fingertip at the origin.
    <g
      class="glove"
      transform="translate({pose.tip.written()}) rotate({@arm.glove_degrees.to_fixed(1)})"
    >
      <path d="M -46 -7 q 8 -6 18 0 h 22 a 6 6 0 0 1 0 12 h -15 a 5 5 0 0 1 -1 9 a 5 5 0 0 1 -4 8 q -16 3 -20 -7 z"/>
      <path class="crease" d="M -21 5 h -7 M -22 14 h -7"/>
      <circle class="brass" cx="-59" r="8"/>
      <rect x="-54" y="-11" width="9" height="29" rx="4"/>
    </g>
  </g>
}

view Case(box: BoxId) {
  <rect class="foot" x="44" y="288" width="24" height="12" rx="3"/>
  <rect class="foot" x="172" y="288" width="24" height="12" rx="3"/>
  <rect x="28" y="196" width="184" height="96" rx="13" fill={character(box).paint}/>
  <path class="shade" d="M 30 276 h 180 v 3 a 11 11 0 0 1 -11 11 h -158 a 11 11 0 0 1 -11 -11 z"/>
  <path class="shine" d="M 37 222 v -9 a 8 8 0 0 1 8 -8 h 22"/>
  <circle class="brass hinge" cx="46" cy="194" r="5"/>
  <circle class="lamp" cx="192" cy="215" r="6.5"/>
  <g class="nameplate">
    <rect class="plate" x="76" y="268" width="88" height="19" rx="4"/>
    <text class="name" x="120" y="282.5">{character(box).title}</text>
  </g>
}

view Face(mood: Mood, gaze: Spot) {
  for x in [96, 144] {
    <g transform="translate({x} 229)">
      if mood == :asleep {
        <path class="line" d="M -11 1 q 11 9 22 0"/>
      } else {
        <circle class="eye" r="13"/>
        <circle class="pupil" r="5.5" transform="translate({gaze.written()})"/>
        if mood == :sly { <path class="eyelid" d="M -12.4 -4 a 13 13 0 0 1 24.8 0 z"/> }
      }
    </g>
  }
  <path class="line mouth" d={mouth(mood)}/>
}
