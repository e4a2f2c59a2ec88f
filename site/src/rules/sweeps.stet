// Measures how widely the pointer goes to and fro, in whatever direction it does so.

// It looks along this many directions, which are two degrees apart.
const direction_count = 180

// A way back may be this far aslant, as a share of its length. Without a limit, a single trip round
// a corner would count, since it goes out and back along the diagonal.
const most_slant = 0.25

// The pointer's path along one direction: the lowest that it has been, and the highest since then.
// `aside` is how far it was to one side at that peak.
data Bearing { degrees: F64, low: F64 = 0.0, peak: F64 = 0.0, aside: F64 = 0.0 }

// Takes the pointer's next position, and returns how much of its way out it has now retraced.
fn Bearing.see(edit self, x: F64, y: F64) -> F64 {
  angle = @degrees.to_radians()
  (along, aside) = (x * angle.cos() + y * angle.sin(), y * angle.cos() - x * angle.sin())
  (out, back) = (@peak - @low, @peak - along)
  is_retracing = (aside - @aside).abs() <= most_slant * back

  if along < @low or along >= @peak { (@peak, @aside) = (along, aside) }
  @low = min(@low, along)
  if is_retracing { min(out, back) } else { 0.0 }
}

pub type Sweeps {
  // The most pixels that the pointer has gone out and then come back.
  pub readonly widest: Int = 0,
  x: F64 = 0.0,
  y: F64 = 0.0,
  bearings: List<Bearing>,
}

pub fn Sweeps.new() -> Sweeps {
  bearings = List.filled_by(direction_count, i => {
    Bearing { degrees: 360.0 * F64(i) / F64(direction_count) }
  })

  Sweeps { bearings }
}

pub fn Sweeps.add(edit self, pixels_across: F64, pixels_down: F64) {
  @x += pixels_across
  @y += pixels_down
  for edit bearing in @bearings {
    @widest = max(@widest, bearing.see(@x, @y).round().to_int_clamped())
  }
}
