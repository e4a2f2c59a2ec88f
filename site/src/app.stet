// Did You Do That? A game about finding the one machine that's obeying your hand.
import ./bench { Bench }
import ./controls
import ./shelf { Shelf }

fn press_key(event: KeyEvent) {
  if event.ctrl or event.alt or event.meta { return }
  if event.key.starts_with("Arrow") {
    event.prevent_default()
    controls.hold_key(event.key)
  }
}

view Page() {
  <main
    class="dark"
    on.pointermove={controls.move_pointer(event)}
    on.pointerleave={controls.lose_pointer()}
    on.keydown={press_key(event)}
    on.keyup={controls.release_key(event.key)}
  >
    <div class="wall">
      <header><h1>"Did " <em>"You"</em> " Do That?"</h1></header>
      <Shelf/>
    </div>
    <Bench/>
  </main>
}
