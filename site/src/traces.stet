// After a pick, lines that compare the hand with the fingers over the round.
import ./machine { character }
import ./rules/point { Point, reach }
import ./rules/round { BoxId, Round }
import ./rules/track { tick_ms }
import ./wording

const width = 300.0
const swing = 18.0

table Direction | label: Str {
  sideways      | "Side to side"
  upright       | "Up and down"
}

fn Direction.of(self, point: Point) -> Int {
  if self == :sideways { point.x } else { point.y }
}

fn Direction.travel(self, path: [Point]) -> Int {
  var total = 0
  for i in 1..path.size { total += @of(path[i].minus(path[i - 1])).abs() }
  total
}

// A line can show only one direction, so it shows the one in which the hand moved more.
fn busier_direction(hand: [Point]) -> Direction {
  if Direction.upright.travel(hand) > Direction.sideways.travel(hand) {
    :upright
  } else {
    :sideways
  }
}

fn line_for(path: [Point], direction: Direction) -> Text {
  var line = List<Text>()
  for tick in 0..path.size by 2 {
    across = width * F64(tick) / F64(max(1, path.size - 1))
    down = swing * F64(direction.of(path[tick])) / F64(reach)
    line.push("{across.to_fixed(1)},{down.to_fixed(1)}")
  }

  line.join(" ")
}

pub view Traces(round: Round, pick: BoxId?) {
  live direction = busier_direction(round.hand)
  live boxes: List<BoxId> = match pick {
    some(box) if box != round.obedient => [round.obedient, box]
    else => [round.obedient]
  }

  <figure class="traces">
    <Trace label="You" color="#fbf2dc" line={line_for(round.hand, @direction)}/>
    for box in @boxes {
      <Trace
        label={character(box).title}
        color={character(box).paint}
        line={line_for(round.path_of(box), @direction)}
      />
    }
    <figcaption>"{@direction.label}, over {wording.seconds(round.ticks() * tick_ms)}"</figcaption>
  </figure>
}

view Trace(label: Str, color: Literal, line: Str) {
  <div class="trace" style.color={color}>
    <span>{label}</span>
    <svg viewBox="0 -20 {width} 40" preserveAspectRatio="none" aria-hidden="true">
      <polyline points={line}/>
    </svg>
  </div>
}
