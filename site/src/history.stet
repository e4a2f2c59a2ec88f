// The last two finished games, which the browser keeps.
import json { Json }
import storage
import ./rules/ladder { Trial }
import ./rules/session { scored_rounds }

pub type Answers = List<Trial> where it.size == scored_rounds

// A game, and the one before it to compare it with.
pub data Report { trials: Answers, earlier: Answers? }
pub Report is Json

data History { latest: Report? = none }
History is Json

live saved = storage.slot("did-you-do-that", History {})

pub live latest: Report? = @saved.value.latest

pub fn add(trials: Answers) -> Report {
  @saved.change(history => {
    report = Report { trials, earlier: history.latest?.trials }
    history.latest = report
    report
  })
}
