// The stars that puzzles earn.
import json { Json }
import ./book { PuzzleNumber }

pub table Star | title: Str {
  silver       | "Silver star"
  gold         | "Gold star"
}

pub data Award { puzzle: PuzzleNumber, star: Star }
pub Award is Json

// Each award is saved under a key of its own, so that no save, from any tab, can replace another.
pub fn Award.storage_key(self) -> Text { "{@puzzle}-{@star.name}" }

pub fn best_star(awards: [Award], puzzle: PuzzleNumber) -> Star? {
  Star.all.last_where(star => awards.has(Award { puzzle, star }))
}

pub fn solved_count(awards: [Award]) -> Int { Set.of(awards.map(award => award.puzzle)).size }
