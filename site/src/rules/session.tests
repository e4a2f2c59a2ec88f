import ./hand { Gesture, Hand }
import ./ladder { limit_of }
import ./point { reach }
import ./round { box_count, round_ticks }
import ./wiggles { Wiggle }

const circles = Wiggle { style: :circles }

fn begin(seed: Int = 1) -> Session { Session(circles.recorded(), seed) }

fn wiggle(edit session: Session, ticks: Int = 400, how: Wiggle = circles) {
  for tick in 0..ticks { session.tick(how.at(tick)) }
}

fn limits(session: Session) -> List<Int> {
  Ladder.all.map(ladder => Int(limit_of(trials_on(ladder, session.trials))))
}

test "each ladder is climbed by its own answers" {
  var session = begin()
  while not session.is_finished() {
    wiggle(edit session)
    can_tell = match session.level.ladder {
      :delay => true
      :interference => session.level.rung <= 4
      :both => false
    }

    session.pick((session.round.obedient + (if can_tell { 0 } else { 1 })) % box_count)
    session.deal_next()
  }

  rungs = session.trials.map(trial => Int(trial.level.rung))
  expect rungs == [1, 1, 1, 3, 3, 1, 5, 5, 1, 7, 4, 1, 9, 5, 1, 10, 4, 1]
  expect limits(session) == [10, 4, 0]
}

test "a round with no movement ends by itself, and its level is dealt again" {
  var session = begin()
  for _ in 0..round_ticks { session.tick(Point {}) }
  expect session.verdict == Verdict { outcome: :unscored, pick: none }
  expect session.round_number() == 1

  session.deal_next()
  expect session.trials.is_empty() and session.level == Level { ladder: :delay, rung: 1 }
  expect session.verdict is none and session.round.ticks() == 0
}

test "a round with movement waits for a pick when its time is up" {
  var session = begin()
  wiggle(edit session, ticks: round_ticks + 50)
  expect session.verdict is none
  session.pick(session.round.obedient)
  expect session.verdict?.outcome == :right
}

test "the boxes learn from a round only once it has been scored" {
  var session = begin()
  frenzy = Wiggle { style: :circles, period: 30 }
  usual = session.habits.usual_speed()
  wiggle(edit session, how: frenzy)
  expect session.habits.usual_speed() == usual
  session.pick(0)
  expect session.habits.usual_speed() > usual * 3 / 2
}

test "having no idea is a miss, and leads to the same next round as a wrong pick" {
  var unsure = begin()
  wiggle(edit unsure, how: Wiggle { style: :circles, period: 30 })
  var mistaken = copy unsure
  unsure.pick(none)
  mistaken.pick((mistaken.round.obedient + 1) % box_count)
  expect unsure.verdict == Verdict { outcome: :no_idea, pick: none } and unsure.round_number() == 1
  expect unsure.trials == [Trial { level: Level { ladder: :delay, rung: 1 }, is_right: false }]

  unsure.deal_next()
  mistaken.deal_next()
  expect unsure.habits.recordings == mistaken.habits.recordings
  expect unsure.habits.recordings.size == 2 and unsure.round == mistaken.round
}

test "a trick from one round turns up among the next round's decoys" {
  var session = begin()
  wiggle(edit session, how: Wiggle { style: :circles, breadth: 9_000 })
  session.pick(0)
  session.deal_next()
  wiggle(edit session, ticks: 100)

  // The warm-up's circles had a radius of 6,000.
  decoys = List.filled_by(box_count, box => box).filter(box => box != session.round.obedient)
  expect decoys.any(box => session.round.finger(box).length() > 8_500.0)
  expect decoys.any(box => session.round.finger(box).length() < 6_500.0)
}

test "someone who only guesses is given low limits" {
  set_time_limit(120s)
  var total = 0
  for seed in 0..20 {
    var session = begin(seed)
    while not session.is_finished() {
      wiggle(edit session)
      session.pick(2)
      session.deal_next()
    }

    total += limits(session).sum()
  }

  // That's under one rung in ten, over sixty ladders.
  expect total < 60
}

// The rounds of a game in which every pick comes too soon, so that only chance sets them apart.
fn unscored_deals(seed: Int, count: Int) -> List<Round> {
  var session = begin(seed), deals = List<Round>()
  for _ in 0..count {
    deals.push(session.round)
    session.pick(0)
    session.deal_next()
  }

  deals
}

test "no deal comes round again, in the same game or in another" {
  deals = unscored_deals(1, 10) + unscored_deals(2, 10)
  openings = deals.map(deal => List.filled_by(box_count, box => deal.finger(box)))
  expect Set.of(openings).size == 20
}

test "the last round's box says nothing about the next round's" {
  boxes = unscored_deals(1, 200).map(deal => Int(deal.obedient))
  pairs = List.filled_by(199, i => (boxes[i], boxes[i + 1]))
  expect Set.of(pairs).size == box_count * box_count
}

type Spell = Int where 1 <= it <= 200

// The pointer goes this many pixels in each tick, and turns back after each `leg` of ticks.
type Play = shake(across: i8, down: i8, leg: Spell) | rest(Spell) | pick(BoxId?) | next

test "however a game is played, it goes on, and every finger stays within reach" (
  plays: [Play],
  warm_up: Wiggle,
  seed: u8,
) {
  set_time_limit(120s)
  var session = Session(warm_up.recorded(), seed), hand = Hand()
  for play in plays {
    match play {
      :shake(across, down, leg) => for tick in 0..300 {
        way = if tick / leg % 2 == 0 { 1.0 } else { -1.0 }
        hand.tick(Gesture { across: way * F64(across), down: way * F64(down) })
        session.tick(hand.at)
      }
      :rest(ticks) => for _ in 0..ticks { session.tick(hand.at) }
      :pick(box) => session.pick(box)
      :next => session.deal_next()
    }

    for box in 0..box_count {
      expect session.round.path_of(box).all(point => not point.is_away_from(Point {}, reach + 10))
    }
  }
}
