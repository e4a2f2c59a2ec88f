// What's under the shelf: the instruments, and what to do next.
import ./game
import ./pad { Pad }

pub view Bench() {
  <div class="bench">
    <div class="message" aria-live="polite">
      match game.stage {
        :welcome => <Welcome/>
        :warming_up(_) => <WarmUp/>
        :ready(_) => <Ready/>
      }
    </div>
    match game.stage {
      :warming_up(track) => <Pad progress={track.progress(game.warm_up_ticks)}/>
      else => <Pad/>
    }
  </div>
}

view Welcome() {
  <h2>"One of these boxes is obeying you"</h2>
  <p>
    "Wiggle your pointer and find it. Then see how long you can keep finding it, as it gets later, more crooked and full of its own ideas."
  </p>
  <button class="primary" autofocus on.click={game.warm_up()}>"Start"</button>
}

view WarmUp() {
  <h2>"Show them how you move"</h2>
  <p>
    "Wiggle anywhere until the ring is full. Use a mouse, a thumb or the arrow keys. Wanda will follow you, and the rest are taking notes."
  </p>
}

view Ready() {
  <h2>"They’ve got your moves"</h2>
  <p>
    "From now on, four boxes replay things that you did earlier. Just one follows what you’re doing now, and it may be any of them."
  </p>
}
