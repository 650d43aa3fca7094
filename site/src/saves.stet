// Keeps this tab's game and puzzle through a reload, and decides which game a new tab opens on.
import storage
import ./attempt { Attempt }
import ./contest { Contest }
import ./record { Record }
import ./trophies

live own_save = storage.slot("game", Record {}, area: :session, shows_notice: false)
live attempt_save = storage.slot<Attempt?>("puzzle", none, area: :session)

// This is the one that all tabs share.
live latest_save = storage.slot("game", Record {})

// This tab's game, which waits here while a puzzle is on the board.
pub var record = @own_save.found else @latest_save.value

// The game is this tab's from now on, even if another tab saves before anyone moves here.
task adopt_game { @own_save.set(@record) }

// What was on the board before a reload. In a new tab, it's the latest game.
pub fn found() -> Contest {
  if @attempt_save.value is some(attempt) { Contest.of_attempt(attempt) } else { :game(@record) }
}

// Who changed what's on the board. It's nobody if that has only been opened, or gone back to.
pub type Author = person | page | nobody

// A new tab opens on the game that a person changed last, with the page's answer if it has made
// one. This is asked before `record` takes the change.
fn becomes_latest(author: Author) -> Bool {
  match author {
    :person => true
    :nobody => false

    // The page may be answering in a game that a person has since left for another. A tab that was
    // frozen hasn't heard of that one, so the save is read again.
    :page => {
      @latest_save.read_again()
      @latest_save.found == @record
    }
  }
}

pub fn keep(contest: Contest, author: Author) {
  match contest {
    :game(changed) => {
      if @attempt_save.value is not none { @attempt_save.set(none) }
      if author != :nobody { @own_save.set(changed) }
      if becomes_latest(author) { @latest_save.set(changed) }
      @record = changed
    }
    :puzzle(attempt, _) => {
      if author != :nobody { @attempt_save.set(copy attempt) }

      // This is done on opening too, since a reload may come before a star has reached the disk.
      trophies.reward(attempt)
    }
  }
}
