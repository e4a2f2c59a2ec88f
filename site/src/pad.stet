// A scope that shows the hand and its trail, in a ring that fills as movement is gathered.
import ./controls
import ./rules/point { Point, reach }
import ./rules/track { Progress }

const radius = 70

fn on_pad(point: Point) -> Text {
  scale = F64(radius) / F64(reach)
  "{(F64(point.x) * scale).to_fixed(1)} {(F64(point.y) * scale).to_fixed(1)}"
}

fn percent_of(progress: Progress) -> Int {
  match progress {
    :gathering(percent) => percent
    :too_cramped => 95
    :enough => 100
  }
}

fn caption(progress: Progress?) -> Str {
  match progress {
    none => "Your hand"
    some(:gathering(_)) => "Keep wiggling…"
    some(:too_cramped) => "Bigger moves!"
    some(:enough) => "That’s enough to go on"
  }
}

pub view Pad(progress: Progress? = none) {
  live is_at_edge = controls.hand.is_at_edge()

  <figure class="pad" class.enough={progress == :enough} class.at-edge={@is_at_edge}>
    <svg viewBox="-96 -96 192 192">
      <circle class="glass" r="80"/>
      <path class="sights" d="M -80 0 H 80 M 0 -80 V 80"/>
      <circle class="sights" r="40"/>
      <circle class="groove" r="89"/>
      if progress is some(gathered) {
        <circle
          class="gathered"
          role="progressbar"
          aria-label="Movement"
          aria-valuenow={percent_of(gathered)}
          r="89"
          pathLength="100"
          stroke-dasharray="{percent_of(gathered)} 100"
          transform="rotate(-90)"
        />
      }
      <polyline class="trail" points={controls.trail.map(on_pad).join(" ")}/>
      <circle class="puck" r="7" transform="translate({on_pad(controls.hand.at)})"/>
    </svg>
    <figcaption>
      if @is_at_edge { "You’re at the edge" } else { "{caption(progress)}" }
    </figcaption>
  </figure>
}
