// Chooses what the last screen shows, from the record.
import widgets/tabs
import ./game { Showing }
import ./history

pub view Chooser(showing: Showing) {
  live games = history.record.games
  live choices = [Showing.all_games].list() + @games.map(kept => Showing.kept(kept))

  <div class="chooser">
    <tabs.Tabs
      id="record"
      aria-label="Your games, oldest first"
      items={@choices}
      selected={showing}
      on.select={game.show(value)}
    >
      view label(choice) {
        if choice is :kept(kept) and @games.find(kept) is some(at) {
          "Game {at + 1}"
        } else {
          "All games"
        }
      }
    </tabs.Tabs>
  </div>
}
