// The final chart. Delay runs across it and interference up it, so each ladder is a ray from the
// corner, and the player's three limits outline the region in which a finger still feels like
// theirs.
import widgets/tooltips
import ./pose { Spot }
import ./rules/findings { Mark, finding_on, marks_of }
import ./rules/ladder { Ladder, Limit, Trial, longest_delay_ms, top_rung }
import ./rules/twist { most_interference }
import ./wording

const corner = Spot { x: 80.0, y: 350.0 }
const width = 400.0
const height = 320.0

fn across(delay_ms: Int) -> F64 { corner.x + width * F64(delay_ms) / F64(longest_delay_ms) }

fn up(interference: Int) -> F64 {
  corner.y - height * F64(interference) / F64(most_interference)
}

fn spot_of(ladder: Ladder, rung: Limit) -> Spot {
  Spot { x: across(ladder.delay_ms_at(rung)), y: up(ladder.interference_at(rung)) }
}

fn limit_spot(ladder: Ladder, trials: [Trial]) -> Spot {
  spot_of(ladder, finding_on(ladder, trials).limit)
}

fn outline(trials: [Trial]) -> Text {
  ladders: List<Ladder> = [:delay, :both, :interference]
  ladders.map(ladder => limit_spot(ladder, trials).written()).join(" ")
}

// The region is two triangles, one on each side of the diagonal. Its label goes in the middle of
// the larger, if there's room.
fn label_spot(trials: [Trial]) -> Spot? {
  limit = finding_on(:both, trials).limit
  side = if finding_on(:delay, trials).limit >= finding_on(:interference, trials).limit {
    Ladder.delay
  } else {
    Ladder.interference
  }

  if min(limit, finding_on(side, trials).limit) < 4 { return none }
  (corner + limit_spot(:both, trials) + limit_spot(side, trials)) / 3.0
}

pub view Chart(trials: [Trial], earlier: List<Trial>?) {
  live doubts = Ladder.all
    .map(ladder => finding_on(ladder, trials))
    .filter(found => found.range.low < found.range.high)

  <figure class="chart">
    <svg viewBox="0 0 510 414" role="group" aria-label="Your answers, by delay and interference">
      <Axes/>
      <text class="place-name stranger" x={corner.x + width - 10.0} y="58">"Someone else"</text>
      <polygon class="region" points="{corner.written()} {outline(trials)}"/>
      <g class="bands">
        for found in @doubts key found.ladder {
          (low, high) = (spot_of(found.ladder, found.range.low), spot_of(found.ladder, found.range.high))
          <path class="band" d="M {low.written()} L {high.written()}"/>
        }
      </g>
      if earlier is some(game) { <polyline class="earlier" points={outline(game)}/> }
      <polyline class="frontier" points={outline(trials)}/>
      if label_spot(trials) is some(spot) {
        <text class="place-name self" x={spot.x} y={spot.y + 8.0}>"You"</text>
      }
      <g>for mark in marks_of(trials) { <Answers mark={mark}/> }</g>
    </svg>
    <figcaption>
      <Key label="Found it"><Symbol hits={1} misses={0}/></Key>
      <Key label="Fooled"><Symbol hits={0} misses={1}/></Key>
      <Key label="Some of each"><Symbol hits={1} misses={1}/></Key>
      <Key label="Still feels like you">
        <rect class="region" x="-11" y="-11" width="22" height="22"/>
      </Key>
      if not @doubts.is_empty() {
        <Key label="Could be"><path class="bands" d="M -4 0 h 8"/></Key>
      }
      if earlier is not none {
        <Key label="The game before"><path class="earlier" d="M -12 0 h 24"/></Key>
      }
    </figcaption>
    <tooltips.Tooltips/>
  </figure>
}

view Axes() {
  for delay_ms in 0..=longest_delay_ms by 400 {
    <path class="grid" d="M {across(delay_ms)} {corner.y} v {-height}"/>
    <text class="delay-label" x={across(delay_ms)} y={corner.y + 31.0}>
      {wording.seconds(delay_ms)}
    </text>
  }
  for interference in 0..=most_interference by 20 {
    <path class="grid" d="M {corner.x} {up(interference)} h {width}"/>
    <text class="interference-label" x={corner.x - 17.0} y={up(interference) + 5.0}>
      "{interference}%"
    </text>
  }
  for ladder in Ladder.all {
    <path class="ray" d="M {corner.written()} L {spot_of(ladder, top_rung).written()}"/>
  }
  <text class="axis-name" x={corner.x + width / 2.0} y="407">"Delay"</text>
  <text class="axis-name" transform="translate(15 {corner.y - height / 2.0}) rotate(-90)">
    "Interference"
  </text>
}

view Answers(mark: Mark) {
  live level = mark.level
  live count = mark.hits + mark.misses
  live tip = "{wording.amount(@level.ladder, @level.rung)}: found {mark.hits} of {@count}"

  <g
    class="mark"
    role="img"
    tabindex="0"
    aria-label={@tip}
    data-tip={@tip}
    transform="translate({spot_of(@level.ladder, @level.rung).written()})"
  >
    <Symbol hits={mark.hits} misses={mark.misses}/>
    if @count > 1 {
      <circle class="count-badge" cx="9" cy="-9" r="6.5"/>
      <text class="count" x="9" y="-5.6">{@count}</text>
    }
  </g>
}

view Symbol(hits: Int, misses: Int) {
  if misses == 0 {
    <circle class="hit" r="10"/>
    <path class="check" d="M -4.5 0.5 l 3 3.5 l 6 -7.5"/>
  } else if hits == 0 {
    <circle class="miss" r="10"/>
    <path class="cross" d="M -3.5 -3.5 l 7 7 m 0 -7 l -7 7"/>
  } else {
    <circle class="miss" r="10"/>
    <path class="hit" d="M 0 10 a 10 10 0 0 1 0 -20 z"/>
  }
}

view Key(label: Str, children: view()) {
  <span><svg viewBox="-12 -12 24 24" aria-hidden="true">children()</svg>{label}</span>
}
