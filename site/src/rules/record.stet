// The player's last ten finished games.
import json { Json }
import ./ladder { Trial }
import ./session { scored_rounds }

const most_games = 10

pub type Answers = List<Trial> where it.size == scored_rounds

// The id tells apart games whose answers are the same, and doesn't change as others come and go.
pub data Game { key id: Int, trials: Answers }
pub Game is Json

// The games are oldest first.
pub type Record { pub readonly games: List<Game>, next_id: Size }
  claim @games.size <= most_games
  // No game is there twice, and no id is ever used again.
  // allow(slow-guard): there are only ten games.
  claim every later in 0..@games.size {
    every earlier in 0..later { @games[earlier].id < @games[later].id }
  }
  claim every game in @games { game.id < @next_id }

pub Record is Json

pub fn Record.new() -> Record {
  claim result.games.is_empty()

  Record { games: [], next_id: 0 }
}

pub fn Record.has_begun(self) -> Bool { @next_id > 0 }

pub fn Record.add(edit self, trials: Answers) -> ignorable Game {
  claim result.trials == trials and not (old @games).has(result)

  // Only the oldest game makes way, and only for an eleventh.
  claim @games == (old @games)[max(0, (old @games).size - 9)..] + [result]

  game = Game { id: @next_id, trials }
  if @games.size == most_games { _ = @games.remove(0) }
  @games.push(game)
  @next_id += 1
  game
}

// Does nothing if the game has already gone.
pub fn Record.forget(edit self, game: Game) {
  claim @games == (old @games).filter(other => other != game)

  // No other game goes with it, however alike they are.
  claim @games.size == (old @games).size - (if (old @games).has(game) { 1 } else { 0 })
  claim @has_begun() == old @has_begun()

  if @games.find(game) is some(at) { _ = @games.remove(at) }
}

pub fn Record.game_before(self, game: Game) -> Game? {
  claim every i in 1..@games.size { @games[i] != game or result == @games[i - 1] }
  claim (result is none) == (not @games.has(game) or @games.first() == game)

  at = try @games.find(game)
  if at == 0 { none } else { @games[at - 1] }
}

// The answers of all the games, pooled.
pub fn Record.answers(self) -> List<Trial> {
  claim result == @games.flat_map(game => game.trials)

  // None is counted twice or left out, and nothing else is counted.
  claim result.size == 18 * @games.size
  claim every answer: Trial {
    result.count(trial => trial == answer)
      == @games.sum(game => game.trials.count(trial => trial == answer))
  }

  var pooled = List<Trial>()
  for game in @games { pooled.extend(game.trials) }
  pooled
}
