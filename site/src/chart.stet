// The final chart. Delay runs across it and interference up it, so each ladder is a ray from the
// corner, and the player's three limits outline the region in which a finger still feels like
// theirs.
import ./pose { Spot }
import ./rules/findings { Finding, Mark, chart_top, finding_on, green_degrees, marks_of }
import ./rules/ladder { Ladder, Limit, Rung, Trial }
import ./tips { FigureWithTips }
import ./wording

const corner = Spot { x: 80.0, y: 350.0 }
const width = 400.0
const height = 320.0

// The axes end where the delay and interference ladders reach the rung `top`.
fn across(delay_ms: Int, top: Rung) -> F64 {
  corner.x + width * F64(delay_ms) / F64(Ladder.delay.delay_ms_at(top))
}

fn up(interference: Int, top: Rung) -> F64 {
  corner.y - height * F64(interference) / F64(Ladder.interference.interference_at(top))
}

fn spot_of(ladder: Ladder, rung: Limit, top: Rung) -> Spot {
  Spot { x: across(ladder.delay_ms_at(rung), top), y: up(ladder.interference_at(rung), top) }
}

fn limit_spot(ladder: Ladder, trials: [Trial], top: Rung) -> Spot {
  spot_of(ladder, finding_on(ladder, trials).limit, top)
}

fn outline(trials: [Trial], top: Rung) -> Text {
  ladders: List<Ladder> = [:delay, :both, :interference]
  ladders.map(ladder => limit_spot(ladder, trials, top).written()).join(" ")
}

fn band(found: Finding, top: Rung) -> Text {
  low = spot_of(found.ladder, found.range.low, top)
  high = spot_of(found.ladder, min(found.range.high, top), top)
  "M {low.written()} L {high.written()}"
}

// The region is two triangles, one on each side of the diagonal. Its label goes in the middle of
// the larger, if there's room.
fn label_spot(trials: [Trial], top: Rung) -> Spot? {
  limit = finding_on(:both, trials).limit
  side = if finding_on(:delay, trials).limit >= finding_on(:interference, trials).limit {
    Ladder.delay
  } else {
    Ladder.interference
  }

  if 10 * min(limit, finding_on(side, trials).limit) < 4 * top { return none }
  (corner + limit_spot(:both, trials, top) + limit_spot(side, trials, top)) / 3.0
}

pub view Chart(trials: [Trial], earlier: List<Trial>?) {
  live top = chart_top(trials, earlier else [])
  live doubts = Ladder.all
    .map(ladder => finding_on(ladder, trials))
    .filter(found => found.range.low < found.range.high)

  <FigureWithTips class="chart">
    <svg viewBox="0 0 510 414" role="group" aria-label="Your answers, by delay and interference">
      <Axes top={@top}/>
      <text class="place-name stranger" x={corner.x + width - 10.0} y="58">"Someone else"</text>
      <polygon class="region" points="{corner.written()} {outline(trials, @top)}"/>
      <g class="bands">
        for found in @doubts key found.ladder { <path class="band" d={band(found, @top)}/> }
      </g>
      if earlier is some(game) { <polyline class="earlier" points={outline(game, @top)}/> }
      <polyline class="frontier" points={outline(trials, @top)}/>
      if label_spot(trials, @top) is some(spot) {
        <text class="place-name self" x={spot.x} y={spot.y + 8.0}>"You"</text>
      }
      <g>
        for mark in marks_of(trials) { <LevelMark mark={mark} top={@top}/> }
      </g>
    </svg>
    <Key has_bands={not @doubts.is_empty()} has_earlier={earlier is not none}/>
  </FigureWithTips>
}

view Axes(top: Rung) {
  for line in 0..=5 {
    delay_ms = Ladder.delay.delay_ms_at(top) * line / 5
    <path class="grid" d="M {across(delay_ms, top)} {corner.y} v {-height}"/>
    <text class="delay-label" x={across(delay_ms, top)} y={corner.y + 35.0}>
      {wording.seconds(delay_ms)}
    </text>
  }
  for line in 0..=4 {
    interference = Ladder.interference.interference_at(top) * line / 4
    <path class="grid" d="M {corner.x} {up(interference, top)} h {width}"/>
    <text class="interference-label" x={corner.x - 17.0} y={up(interference, top) + 5.0}>
      "{interference}%"
    </text>
  }
  for ladder in Ladder.all {
    <path class="ray" d="M {corner.written()} L {spot_of(ladder, top, top).written()}"/>
  }
  <text class="axis-name" x={corner.x + width / 2.0} y="407">"Delay"</text>
  <text class="axis-name" transform="translate(15 {corner.y - height / 2.0}) rotate(-90)">
    "Interference"
  </text>
}

// Each ladder has its counts on a side where they can't cover a neighboring mark.
table badge_offset(ladder: Ladder) -> Spot {
  :delay        => Spot { x: 15.0, y: 11.0 }
  :interference => Spot { x: 15.0, y: -11.0 }
  :both         => Spot { x: 18.0, y: 3.0 }
}

// All the answers at one level.
view LevelMark(mark: Mark, top: Rung) {
  live level = mark.level
  live count = mark.hits + mark.misses
  live tip = "{wording.amount(@level.ladder, @level.rung)}: found {mark.hits} of {@count}"

  <g
    class="mark"
    role="img"
    tabindex="0"
    aria-label={@tip}
    data-tip={@tip}
    transform="translate({spot_of(@level.ladder, @level.rung, top).written()})"
  >
    <Symbol hits={mark.hits} misses={mark.misses}/>
    if @count > 1 {
      half_width = if @count < 10 { 8.5 } else { 12.0 }
      <g transform="translate({badge_offset(@level.ladder).written()})">
        <rect
          class="count-badge"
          x={-half_width}
          y="-8.5"
          width={2.0 * half_width}
          height="17"
          rx="8.5"
        />
        <text class="count" y="5">{@count}</text>
      </g>
    }
  </g>
}

view Symbol(hits: Int, misses: Int) {
  if misses == 0 {
    <circle class="hit" r="10"/>
    <path class="check" d="M -4.5 0.5 l 3 3.5 l 6 -7.5"/>
  } else if hits == 0 {
    <circle class="miss" r="10"/>
    <path class="cross" d="M -3.5 -3.5 l 7 7 m 0 -7 l -7 7"/>
  } else {
    <circle class="miss" r="10"/>
    <path class="hit" d={slice(green_degrees(hits, misses))}/>
  }
}

// A slice of a mark, out to the edge of its outline. It goes clockwise from the left, so that a
// sliver of either kind is on that side, where the count can't cover it.
fn slice(degrees: Int) -> Text {
  angle = F64(180 + degrees).to_radians()
  end = Spot { x: angle.cos(), y: angle.sin() } * 11.0
  "M 0 0 H -11 A 11 11 0 {if degrees > 180 { 1 } else { 0 }} 1 {end.written()} z"
}

view Key(has_bands: Bool, has_earlier: Bool) {
  <figcaption>
    <Entry label="Found it"><Symbol hits={1} misses={0}/></Entry>
    <Entry label="Fooled"><Symbol hits={0} misses={1}/></Entry>
    <Entry label="Some of each"><Symbol hits={1} misses={1}/></Entry>
    <Entry label="Still feels like you">
      <rect class="region" x="-11" y="-11" width="22" height="22"/>
    </Entry>
    if has_bands {
      <Entry label="Could be"><path class="bands" d="M -4 0 h 8"/></Entry>
    }
    if has_earlier {
      <Entry label="The game before"><path class="earlier" d="M -12 0 h 24"/></Entry>
    }
  </figcaption>
}

view Entry(label: Str, children: view()) {
  <span><svg viewBox="-12 -12 24 24" aria-hidden="true">children()</svg>{label}</span>
}
