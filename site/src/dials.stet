// Two needles that show what's being done to the obedient finger.
import ./rules/ladder { longest_delay_ms }
import ./rules/track { tick_ms }
import ./rules/twist { Twist, most_interference }
import ./wording

pub view Dials(twist: Twist) {
  live delay_ms = twist.delay_ticks * tick_ms

  <div class="dials">
    <Dial
      label="Delay"
      reading={wording.seconds(@delay_ms)}
      share={F64(@delay_ms) / F64(longest_delay_ms)}
    />
    <Dial
      label="Interference"
      reading="{twist.interference}%"
      share={F64(twist.interference) / F64(most_interference)}
    />
  </div>
}

// The scale runs from -70 degrees to 70.
fn degrees_for(share: F64) -> F64 { (140.0 * share - 70.0).round() }

view Dial(label: Str, reading: Str, share: F64) {
  <figure class="dial">
    <svg viewBox="-60 -62 120 80" aria-hidden="true">
      <path
        class="face"
        d="M -57 6 v -6 a 57 57 0 0 1 114 0 v 6 a 9 9 0 0 1 -9 9 h -96 a 9 9 0 0 1 -9 -9 z"
      />
      <path class="red-zone" d="M 21.1 -39.7 A 45 45 0 0 1 42.3 -15.4"/>
      for mark in 0..=10 {
        <path
          class="mark"
          d="M 0 -49 v {if mark % 5 == 0 { 12 } else { 7 }}"
          transform="rotate({degrees_for(F64(mark) / 10.0)})"
        />
      }
      <path class="needle" d="M -3 6 L 0 -44 L 3 6 z" style.rotate="{degrees_for(share)}deg"/>
      <circle class="hub" r="6"/>
    </svg>
    <figcaption><b>{reading}</b> " " {label}</figcaption>
  </figure>
}
