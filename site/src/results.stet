// The last screen.
import widgets/dialog
import widgets/tabs
import ./chart { Chart }
import ./chooser { Chooser }
import ./game { Showing }
import ./history
import ./machine { Machine }
import ./pose { shut }
import ./rules/findings { finding_on, rank, total_rungs }
import ./rules/ladder { Ladder }
import ./rules/point { Point }
import ./rules/record { Game }
import ./rules/round { box_count }
import ./wording

pub view Results(showing: Showing) {
  var notice = ""

  live games = history.record.games
  live is_guest = showing is :guest(_)
  live trials = match showing {
    :all_games => history.record.answers()
    :kept(kept) => kept.trials
    :guest(answers) => answers
  }

  live earlier = if showing is :kept(kept) {
    history.record.game_before(kept)?.trials
  } else {
    none
  }

  live pooled_games = if showing is :all_games { some(@games.size) } else { none }
  live title = match showing {
    :all_games => "All games"
    :kept(kept) if @games.find(kept) is some(at) => "Game {at + 1} of {@games.size}"
    :kept(_) => "No longer in your record"
    :guest(_) => "A guest’s game, which isn’t saved"
  }

  action copy_result(text: Text) {
    restart if running

    @notice = if await Clipboard.write(text) { "Copied." } else { "This browser wouldn’t copy it." }
    await sleep(4s)
    @notice = ""
  }

  // The button that leads here goes, so the focus needs a new place.
  fn show_record() {
    game.show(:all_games)
    if not @games.is_empty() { Window.focus("summary") }
  }

  action ask_to_forget(kept: Game) {
    skip if running

    is_sure = await dialog.confirm(
      "Forget this game?",
      detail: "Its answers will leave your record for good.",
      accept: "Forget it",
      decline: "Keep it",
      is_destructive: true,
    )

    if not is_sure { return }
    history.forget(kept)
    show_record()
  }

  <div class="results">
    <section id="summary" class="summary" tabindex="-1" autofocus aria-label="Your result">
      <div class="sleepers">
        for box in 0..box_count { <Machine box={box} pose={shut(Point {}, :asleep)}/> }
      </div>
      <hgroup><p class="showing">{@title}</p><h2>{rank(total_rungs(@trials))}</h2></hgroup>
      <p>
        "{wording.score(@trials)} This is how much you could take, and still know your own hand."
      </p>
    </section>
    <div class="limits">
      <dl>
        for ladder in Ladder.all {
          found = finding_on(ladder, @trials)
          <div>
            <dt>{ladder.title}</dt>
            <dd class="limit">{wording.finding(found)}</dd>
            if wording.doubt(found) is some(doubt) { <dd class="doubt">{doubt}</dd> }
          </div>
        }
      </dl>
      <div class="row">
        <button class="primary" on.click={game.warm_up(if @is_guest { :guest } else { :owner })}>
          "Play again"
        </button>
        if @is_guest {
          <button on.click={show_record()}>"Your record"</button>
        } else if not @games.is_empty() {
          <button on.click={game.warm_up(:guest)}>"Guest game"</button>
        }
        <button on.click={copy_result(wording.brag(@trials, @pooled_games))}>"Copy result"</button>
        <span role="status">{@notice}</span>
      </div>
      <small>{wording.small_print(@trials)}</small>
    </div>
    <div class="charts">
      if @is_guest {
        <Chart trials={@trials} earlier={none}/>
      } else {
        <tabs.Panel id="record" tabindex="-1">
          <Chart trials={@trials} earlier={@earlier}/>
        </tabs.Panel>
        <Chooser showing={showing}>
          if showing is :kept(kept) {
            <button class="forget" on.click={ask_to_forget(kept)}>"Forget this game"</button>
          }
        </Chooser>
      }
    </div>
    <dialog.ConfirmDialog/>
  </div>
}
