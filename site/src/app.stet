// Did You Do That? A game about finding the one machine that's obeying your hand.
import icons { Icon }
import widgets/dialog
import ./bench { Bench }
import ./controls
import ./game
import ./history
import ./results { Results }
import ./rules/round { BoxId }
import ./shelf { Shelf }
import ./sound
import ./speaker { BrowserSpeaker, Speaker }
import ./tally { Tally }

with Speaker = BrowserSpeaker {}

// Nothing writes to the record but adding a game and forgetting one, which is always asked about.
claim never uses Storage.set except [history.add, history.forget, sound.toggle]
claim before history.forget(_) { dialog.confirm returned true }

// The results are an ordinary page, which the arrow keys and a finger can scroll.
live is_at_shelf = game.stage is not :results(_)

fn press_key(event: KeyEvent) {
  if not @is_at_shelf or event.ctrl or event.alt or event.meta { return }
  if event.key.starts_with("Arrow") {
    event.prevent_default()
    controls.hold_key(event.key)
  }

  if event.repeat { return }
  if event.key == "0" { game.say_no_idea() }
  if event.key.to_int() is some(number) and BoxId.of(number - 1) is some(box) { game.pick(box) }
}

view Page() {
  // No touch can zoom out at the shelf, so this undoes any zoom that's left over from the chart.
  if @is_at_shelf {
    <meta name="viewport" content="width=device-width, initial-scale=1, maximum-scale=1"/>
  }
  <main
    class="dark"
    class.at-shelf={@is_at_shelf}
    on.pointerenter={if event.touch { controls.find_pointer(event) }}
    on.pointermove={controls.move_pointer(event)}
    on.pointerleave={controls.lose_pointer(event)}
    on.keydown={press_key(event)}
    on.keyup={controls.release_key(event.key)}
  >
    <div class="wall">
      <header>
        <div class="title">
          <h1>"Did " <em>"You"</em> " Do That?"</h1>
          if game.has_guest { <span class="guest">"Playing as a guest"</span> }
        </div>
        if game.stage is :playing(session, _) { <Tally session={session}/> }
        if @is_at_shelf {
          <button
            class="ghost icon"
            aria-label="Mute"
            aria-pressed={sound.is_muted}
            on.click={sound.toggle()}
          >
            <Icon name={if sound.is_muted { icons.volume_x } else { icons.volume_2 }}/>
          </button>
        }
      </header>
      if game.stage is :results(showing) {
        <Results showing={showing}/>
      } else {
        <Shelf/>
      }
    </div>
    if @is_at_shelf { <Bench/> }
  </main>
}
