// The stars that puzzles earn.
import json { Json }
import ./book { PuzzleNumber }

pub table Star | title: Str {
  silver       | "Silver star"
  gold         | "Gold star"
}

pub data Award { puzzle: PuzzleNumber, star: Star }
pub Award is Json

// Each award is saved under a key of its own, so that no save, from any tab, can replace another.
pub fn Award.storage_key(self) -> Text { "{@puzzle}-{@star.name}" }

pub proof fn no_award_replaces_another(a: Award, b: Award) {
  claim if a.storage_key() == b.storage_key() { a == b }
}

pub fn best_star(awards: [Award], puzzle: PuzzleNumber) -> Star? {
  claim (result is not none) == any award in awards { award.puzzle == puzzle }
  claim (result == :gold) == any award in awards { award.puzzle == puzzle and award.star == :gold }

  Star.all.last_where(star => awards.has(Award { puzzle, star }))
}

pub fn solved_count(awards: [Award]) -> Int { Set.of(awards.map(award => award.puzzle)).size }
