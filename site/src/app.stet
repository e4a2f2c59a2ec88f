// Did You Do That? A game about finding the one machine that's obeying your hand.
import ./bench { Bench }
import ./controls
import ./game
import ./rules/round { BoxId }
import ./shelf { Shelf }
import ./tally { Tally }

fn press_key(event: KeyEvent) {
  if event.ctrl or event.alt or event.meta { return }
  if event.key.starts_with("Arrow") {
    event.prevent_default()
    controls.hold_key(event.key)
  }

  if event.key.to_int() is some(number) and BoxId.of(number - 1) is some(box) and not event.repeat {
    game.pick(box)
  }
}

view Page() {
  <main
    class="dark"
    on.pointermove={controls.move_pointer(event)}
    on.pointerleave={controls.lose_pointer()}
    on.keydown={press_key(event)}
    on.keyup={controls.release_key(event.key)}
  >
    <div class="wall">
      <header>
        <h1>"Did " <em>"You"</em> " Do That?"</h1>
        if game.stage is :playing(session) { <Tally session={session}/> }
      </header>
      <Shelf/>
    </div>
    <Bench/>
  </main>
}
