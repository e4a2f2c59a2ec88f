// Chooses what the last screen shows. With two or more games, each one's tab is a column in a plot
// of its own limits.
import widgets/tabs
import ./game { Showing }
import ./history
import ./rules/findings { finding_on }
import ./rules/ladder { Ladder, Limit, top_rung }
import ./rules/record { Game }
import ./wording

pub view Chooser(showing: Showing, children: view()) {
  live games = history.record.games
  live choices = [Showing.all_games].list() + @games.map(kept => Showing.kept(kept))
  live has_plot = @games.size >= 2

  <div class="chooser" class.has-plot={@has_plot}>
    <tabs.Tabs
      id="record"
      aria-label="Your games, oldest first"
      items={@choices}
      selected={showing}
      on.select={game.show(value)}
    >
      view label(choice) {
        if choice is :kept(kept) and @games.find(kept) is some(at) {
          <span aria-hidden="true">
            if @has_plot { "{at + 1}" } else { "Game 1" }
          </span>
          <span class="sr-only">"Game {at + 1}. {wording.limits(kept.trials)}"</span>
        } else {
          "All games"
        }
      }
    </tabs.Tabs>
    if @has_plot { <Plot games={@games}/> }
    <footer>
      if @has_plot { <Key/> }
      children()
    </footer>
  </div>
}

view Key() {
  <div class="key" aria-hidden="true">
    <span>"Limits, in rungs:"</span>
    for ladder in Ladder.all {
      <span>
        <svg class="ladder-{ladder.name}" viewBox="-6 -6 12 12"><Dot ladder={ladder}/></svg>
        {ladder.title}
      </span>
    }
  </div>
}

// The plot stretches with its tabs, so these are percentages.
fn across(at: Int, count: Int) -> F64 { (100.0 * (F64(at) + 0.5) / F64(count)).round_to(1) }
fn down(rung: Limit) -> Int { 100 - 100 * rung / top_rung }

view Plot(games: [Game]) {
  <svg class="plot" aria-hidden="true">
    for rung in 0..=top_rung by 5 {
      <line class="rule" x2="100%" y1="{down(rung)}%" y2="{down(rung)}%"/>
      <text x="-4" y="{down(rung)}%" dy="4">{rung}</text>
    }
    for ladder in Ladder.all {
      limits = games.map(kept => finding_on(ladder, kept.trials).limit)

      // A game's three dots stand side by side, or equal limits would hide each other.
      <g class="ladder-{ladder.name}" transform="translate({6 * (Int(ladder) - 1)} 0)">
        for at, limit in limits key at {
          (x, y) = (across(at, games.size), down(limit))
          if at > 0 {
            <line
              x1="{across(at - 1, games.size)}%"
              y1="{down(limits[at - 1])}%"
              x2="{x}%"
              y2="{y}%"
            />
          }
          <svg class="dot" x="{x}%" y="{y}%"><Dot ladder={ladder}/></svg>
        }
      </g>
    }
  </svg>
}

// Each ladder has a shape of its own, for those who can't tell it by its color.
view Dot(ladder: Ladder) {
  match ladder {
    :delay => <circle r="3.5"/>
    :interference => <path d="M 0 -4 l 4 7.5 h -8 z"/>
    :both => <rect x="-3" y="-3" width="6" height="6"/>
  }
}
