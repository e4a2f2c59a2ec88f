// How far the game has got, with a lamp for each scored round.
import ./rules/session { Session, scored_rounds }

pub view Tally(session: Session) {
  live hits = session.trials.count(trial => trial.is_right)

  <div class="tally">
    <span>"Round {session.round_number()} of {scored_rounds}"</span>
    <div
      class="lamps"
      role="img"
      aria-label="{@hits} right and {session.trials.size - @hits} wrong"
    >
      for i in 0..scored_rounds {
        is_right = session.trials.get(i)?.is_right
        <i class.hit={is_right == true} class.miss={is_right == false}></i>
      }
    </div>
  </div>
}
