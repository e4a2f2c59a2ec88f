// What the page has to say at each stage, and the button that leads to the next.
import ./game
import ./history
import ./machine { character }
import ./rules/session { Session }
import ./steady_button { SteadyButton }
import ./wording

pub view Message() {
  <div class="message" aria-live="polite">
    match game.stage {
      :welcome => <Welcome/>
      :warming_up(_, _) => <WarmUp/>
      :ready(_, _) => <Ready/>
      :playing(session, _) => <RoundMessage session={session}/>
      :results(_) => {}
    }
  </div>
}

view Welcome() {
  <h2>"One of these boxes is obeying you"</h2>
  <p>
    "Wiggle your pointer, and pick it out. Then see how long you can keep finding it, as it lags, veers and gets ideas of its own."
  </p>
  <div class="row" class.crowded={not history.record.games.is_empty()}>
    <button class="primary" autofocus on.click={game.warm_up(:owner)}>"Start"</button>
    if not history.record.games.is_empty() {
      <button on.click={game.show(:all_games)}>"Your record"</button>
      <button on.click={game.warm_up(:guest)}>"Guest game"</button>
    }
  </div>
}

view WarmUp() {
  <h2>"Show them how you move"</h2>
  <p>
    "{character(game.greeter).title} is following you, and the rest are taking notes. Wiggle anywhere until the ring is full, with a mouse, a thumb or the arrow keys."
  </p>
}

view Ready() {
  <h2>"They’ve got your moves"</h2>
  <p>
    "From now on, four boxes replay things that you did earlier. Just one follows what you’re doing now, and it may be any of them."
  </p>
  <button class="primary" autofocus on.click={game.begin()}>"Begin round 1"</button>
}

view RoundMessage(session: Session) {
  live name = character(session.round.obedient).title

  match session.verdict?.outcome {
    none if session.round.is_over() => {
      <h2>"Time’s up. Which one was you?"</h2>
      <p>"Pick a box, or press its number. If you can’t tell, say so."</p>
    }
    none => {
      <h2>"Which one is you?"</h2>
      <p>{wording.hint(session.round.twist)}</p>
    }
    some(:right) => {
      <h2 class="hit">"Yes, you did that"</h2>
      <p>"{@name} was following you, {wording.manner(session.round.twist)}."</p>
      <NextButton is_last={session.is_finished()}/>
    }
    some(:wrong) => {
      <h2 class="miss">"No, that was an old you"</h2>
      <p>
        "You picked a replay. {@name} was following you, {wording.manner(session.round.twist)}."
      </p>
      <NextButton is_last={session.is_finished()}/>
    }
    some(:no_idea) => {
      <h2>"Fair enough"</h2>
      <p>"{@name} was following you, {wording.manner(session.round.twist)}."</p>
      <NextButton is_last={session.is_finished()}/>
    }
    some(:unscored) => {
      <h2>"Too little to go on"</h2>
      <p>"That round isn’t scored. Wiggle until the ring turns green, and then pick."</p>
      <button class="primary" autofocus on.click={game.deal_next()}>"Try it again"</button>
    }
  }

  // It's outside the match, so that it keeps a press or the focus when the time runs out.
  if session.verdict is none {
    <SteadyButton aria-keyshortcuts="0" on.press={game.say_no_idea()}>
      "No idea" <span class="shortcut" aria-hidden="true">"0"</span>
    </SteadyButton>
  }
}

view NextButton(is_last: Bool) {
  if is_last {
    <button class="primary" autofocus on.click={game.show_finished()}>"See your chart"</button>
  } else {
    <button class="primary" autofocus on.click={game.deal_next()}>"Next round"</button>
  }
}
