// What's under the shelf: a message, between the instruments.
import ./dials { Dials }
import ./game
import ./message { Message }
import ./pad { Pad }
import ./rules/round { round_ticks }
import ./rules/track { telling_ticks, tick_ms }
import ./rules/twist { Twist }
import ./traces { Traces }

pub view Bench() {
  <div class="bench">
    <div class="middle"><Message/></div>
    match game.stage {
      :warming_up(warming, _) => <Pad progress={warming.progress()}/>
      :playing(session, _) if session.verdict is none => {
        <Pad progress={session.round.evidence().progress(telling_ticks)}/>
        <Fuse ticks_left={round_ticks - session.round.ticks()}/>
      }
      :playing(session, _) if session.scored_verdict() is some(verdict) => {
        <Traces round={session.round} pick={verdict.pick}/>
      }
      else => <Pad/>
    }
    <Dials twist={if game.stage is :playing(session, _) { session.round.twist } else { Twist {} }}/>
  </div>
}

// The time that's left in the round.
view Fuse(ticks_left: Int) {
  <div
    class="fuse"
    role="timer"
    aria-label="{(ticks_left * tick_ms).ceil_div(1_000).with_noun("second", "seconds")} left"
    style.scale="{(F64(ticks_left) / F64(round_ticks)).round_to(3)} 1"
  ></div>
}
