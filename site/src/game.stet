// The state of the page, and the clock that drives it.
import ./controls
import ./history
import ./pose { stagger_ticks, switch_off_ticks }
import ./rules/ladder { Trial }
import ./rules/record { Answers, Game }
import ./rules/round { BoxId, box_count }
import ./rules/session { Session, Verdict }
import ./rules/track { Recording, tick_ms }
import ./rules/warming { WarmUp }
import ./sound

// A hidden tab gets no frames, so a longer gap than this is taken as a pause.
const longest_frame_ms = 125.0

// Before the rounds begin, this is the box that follows the hand.
pub const greeter = 3

// A guest's game goes as if there were no record, and is never saved.
pub type Player = owner | guest

// What the last screen is about. A game stays on it even if another tab drops it from the record.
pub type Showing = all_games | kept(Game) | guest(Answers)

pub type Stage =
  | welcome
  | warming_up(WarmUp, Player)
  | ready(Recording, Player)
  | playing(Session, Player)
  | results(Showing)

pub var stage = Stage.welcome

// This holds from a guest's warm-up until their chart is left.
pub live has_guest = match @stage {
  :welcome => false
  :warming_up(_, player) | :ready(_, player) | :playing(_, player) => player == :guest
  :results(showing) => showing is :guest(_)
}

// The time since the stage began, or since the last pick, for animations.
pub var ticks = 0

// The boxes that were wrongly picked on the first screen, and the tick at which each one was.
pub var dismissed = Map<Int, Int>()

// The last game that was finished in this tab. The browser may have refused to save it.
var finished: Showing? = none

fn enter(take next: Stage) {
  @stage = next
  @ticks = 0
}

pub fn warm_up(player: Player) {
  controls.center_hand()
  enter(:warming_up(WarmUp(), player))
}

pub fn begin() {
  :ready(recording, player) = @stage else return
  controls.center_hand()
  history.catch_up()
  past = if player == :guest { List<Trial>() } else { history.record.answers() }
  enter(:playing(Session(recording, seed: Random.below(1 << 48), past), player))
}

pub fn can_pick(box: BoxId) -> Bool {
  match @stage {
    :welcome => not @dismissed.has(box)
    :playing(session, _) => session.verdict is none
    else => false
  }
}

pub fn pick(box: BoxId) {
  if not can_pick(box) { return }
  if @stage is :welcome { pick_greeter(box) } else { answer(box) }
}

pub fn say_no_idea() { answer(none) }

fn answer(box: BoxId?) {
  if edit @stage is :playing(session, player) and session.verdict is none {
    session.pick(box)
    @ticks = 0
    if session.scored_verdict() is some(verdict) { sound_verdict(verdict, session.round.obedient) }

    // It's saved now, so that a reload before the chart doesn't lose the game.
    if Answers.of(session.trials) is some(trials) {
      @finished = if player == :guest { :guest(trials) } else { :kept(history.add(trials)) }
    }
  }
}

fn pick_greeter(box: BoxId) {
  if box == greeter {
    sound.chime()
    warm_up(:owner)
  } else {
    sound.clack(after_ms: switch_off_ticks * tick_ms)
    @dismissed[box] = @ticks
  }
}

fn sound_verdict(verdict: Verdict, obedient: BoxId) {
  if verdict.outcome == :right { sound.chime() }
  if verdict.outcome == :wrong { sound.groan() }
  for box in 0..box_count {
    if box != obedient {
      sound.clack(after_ms: (switch_off_ticks + stagger_ticks * box) * tick_ms)
    }
  }
}

pub fn deal_next() {
  if edit @stage is :playing(session, _) and session.verdict is not none {
    session.deal_next()
    controls.center_hand()
  }
}

pub fn show(showing: Showing) { enter(:results(showing)) }

pub fn show_finished() {
  if @finished is some(showing) { show(showing) }
}

task leave_an_empty_record {
  run while @stage is :results(:all_games) and history.record.games.is_empty()

  controls.center_hand()
  @dismissed = Map<Int, Int>()
  enter(:welcome)
}

task run_clock {
  run while @stage is not :results(_)

  var last_frame = await Window.next_frame(), unspent_ms = 0.0
  loop {
    now = await Window.next_frame()
    unspent_ms += min(now - last_frame, longest_frame_ms)
    last_frame = now
    while unspent_ms >= F64(tick_ms) {
      unspent_ms -= F64(tick_ms)
      tick()
    }
  }
}

fn tick() {
  gesture = controls.tick()
  @ticks += 1
  if edit @stage is :playing(session, _) { session.tick(controls.hand.at) }
  if edit @stage is :warming_up(warming, player) {
    if warming.watch(gesture, controls.hand) is some(fitted) { controls.set_hand(fitted) }
    if warming.recording() is some(recording) { enter(:ready(recording, player)) }
  }
}
