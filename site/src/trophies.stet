// The stars that have been earned in this browser, by any of its tabs.
import storage
import ./attempt { Attempt }
import ./stars { Award }

// Two tabs that save one slot at the same moment can lose a change, so these are records.
live saved = storage.records<Award>("stars")
pub live awards = @saved.all.values()

// This does nothing unless the try has solved its puzzle.
pub fn reward(attempt: Attempt) {
  award = attempt.award() else return
  @saved.set(award.storage_key(), award)
}
