// The last screen.
import ./chart { Chart }
import ./game
import ./machine { Machine }
import ./pose { shut }
import ./rules/findings { finding_on, rank, total_rungs }
import ./rules/ladder { Ladder, Trial }
import ./rules/point { Point }
import ./rules/round { box_count }
import ./wording

pub view Results(trials: [Trial], earlier: List<Trial>?) {
  var notice = ""

  action copy_result(text: Text) {
    restart if running

    @notice = if await Clipboard.write(text) { "Copied." } else { "This browser wouldn’t copy it." }
    await sleep(4s)
    @notice = ""
  }

  <div class="results">
    <section class="summary" tabindex="-1" autofocus aria-label="Your result">
      <div class="sleepers">
        for box in 0..box_count { <Machine box={box} pose={shut(Point {}, :asleep)}/> }
      </div>
      <h2>{rank(total_rungs(trials))}</h2>
      <p>
        "{wording.score(trials)} This is how much you could take, and still know your own hand."
      </p>
      <dl>
        for ladder in Ladder.all {
          <div><dt>{ladder.title}</dt><dd>{wording.finding(finding_on(ladder, trials))}</dd></div>
        }
      </dl>
      <div class="row">
        <button class="primary" on.click={game.warm_up()}>"Play again"</button>
        <button on.click={copy_result(wording.brag(trials))}>"Copy result"</button>
        <span role="status">{@notice}</span>
      </div>
      <small>
        "Each limit rests on six rounds, and one guess in five is lucky, so take it lightly."
      </small>
    </section>
    <Chart trials={trials} earlier={earlier}/>
  </div>
}
