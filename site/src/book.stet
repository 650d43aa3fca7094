// The puzzles. Stars and tries are saved by a puzzle's number, so each has to keep its place.
import ./deal { MeadowNumber }
import ./game { Game, Move }
import ./goal { Aim, Goal, MoveCount }
import ./record { Record, Setup }

pub const puzzle_count = 18
pub type PuzzleNumber = Int where 1 <= it <= puzzle_count

// A puzzle starts where the moves of its `opening` lead.
pub data Puzzle {
  title: Text,
  lesson: Text,
  aim: Aim,
  move_limit: MoveCount,
  meadow: MeadowNumber,
  opening: List<Move>,
}

pub fn puzzle_at(number: PuzzleNumber) -> Puzzle { puzzles[number - 1] }

pub fn Puzzle.start(self) -> Game {
  claim not result.has_draws

  Record { setup: Setup { meadow: @meadow }, moves: @opening }.replay().game.without_draws()
}

pub fn Puzzle.goal(self) -> Goal { @goal_from(@start()) }

// This saves a second replay, for a caller that already has the start.
pub fn Puzzle.goal_from(self, start: Game) -> Goal { Goal(@aim, @move_limit, start) }

const puzzles: [Puzzle; puzzle_count] = [
  Puzzle {
    title: "On your mark",
    lesson: "A horse on a colored mark can bolt through the gate of that color.",
    aim: :get_home,
    move_limit: 1,
    meadow: 8,
    opening: [:shift(:comet, :outward), :brake(:outer)],
  },
  Puzzle {
    title: "Change rings",
    lesson: "Shift to the ring that will carry your horse onto a mark.",
    aim: :get_home,
    move_limit: 2,
    meadow: 3,
    opening: [:brake(:inner)],
  },
  Puzzle {
    title: "Two chances",
    lesson: "With one horse on a mark and another riding onto it, a brake can't stop you.",
    aim: :get_home,
    move_limit: 2,
    meadow: 1,
    opening: [:shift(:comet, :outward), :shift(:major, :outward)],
  },
  Puzzle {
    title: "A hot brake",
    lesson: "Nobody can stop a ring while its brake is cooling, so hop on.",
    aim: :get_home,
    move_limit: 2,
    meadow: 7,
    opening: [:shift(:dot, :outward), :brake(:middle)],
  },
  Puzzle {
    title: "Save my seat",
    lesson: "A grazing horse trots back to its seat, so hold that seat on a mark.",
    aim: :get_home,
    move_limit: 2,
    meadow: 155,
    opening: [
      :shift(:toffee, :outward), :bolt(:duke),
      :shift(:pip, :inward), :brake(:inner),
      :bolt(:pip),
    ],
  },
  Puzzle {
    title: "Brake first",
    lesson: "If you use a brake now, the other side can't use it next round.",
    aim: :get_home,
    move_limit: 3,
    meadow: 283,
    opening: [],
  },
  Puzzle {
    title: "Hold your horses",
    lesson: "Brake the ring that would carry a rival onto a mark.",
    aim: :keep_out,
    move_limit: 1,
    meadow: 1,
    opening: [
      :shift(:comet, :outward), :shift(:maple, :outward),
      :shift(:pip, :inward),
    ],
  },
  Puzzle {
    title: "In the way",
    lesson: "When it's too late to brake, let a horse bolt into your rival's way.",
    aim: :keep_out,
    move_limit: 1,
    meadow: 1,
    opening: [
      :shift(:comet, :outward), :shift(:velvet, :outward),
      :brake(:inner), :bolt(:maple),
    ],
  },
  Puzzle {
    title: "Look who's back",
    lesson: "Watch the empty seats, since a grazing rival can come back right on a mark.",
    aim: :keep_out,
    move_limit: 1,
    meadow: 82,
    opening: [
      :brake(:outer), :shift(:duke, :inward),
      :bolt(:pip), :shift(:duke, :outward),
      :brake(:inner), :brake(:middle),
      :bolt(:toffee),
    ],
  },
  Puzzle {
    title: "Shut the gate",
    lesson: "Go through your rival's gate first, and it shuts behind you.",
    aim: :keep_out,
    move_limit: 1,
    meadow: 22,
    opening: [
      :shift(:dot, :outward), :shift(:major, :outward),
      :shift(:comet, :outward), :shift(:duke, :inward),
    ],
  },
  Puzzle {
    title: "Stand guard",
    lesson: "A horse on the inner ring can wait there, ready to block.",
    aim: :keep_out,
    move_limit: 2,
    meadow: 213,
    opening: [:shift(:comet, :outward), :bolt(:velvet)],
  },
  Puzzle {
    title: "Block, then brake",
    lesson: "Block one rival early, and you'll still have the brake for the next.",
    aim: :keep_out,
    move_limit: 3,
    meadow: 234,
    opening: [],
  },
  Puzzle {
    title: "The last gate",
    lesson: "The third horse home wins, so always look for a clear run first.",
    aim: :win,
    move_limit: 1,
    meadow: 178,
    opening: [
      :shift(:comet, :outward), :shift(:velvet, :outward),
      :shift(:dot, :inward), :bolt(:velvet),
      :brake(:middle), :bolt(:duke),
      :bolt(:pip), :shift(:major, :outward),
      :shift(:toffee, :outward), :shift(:major, :outward),
      :bolt(:toffee),
    ],
  },
  Puzzle {
    title: "Who goes first?",
    lesson: "When two horses can score, save the one that will have another chance.",
    aim: :win,
    move_limit: 2,
    meadow: 23,
    opening: [
      :shift(:dot, :outward), :shift(:maple, :inward),
      :shift(:comet, :outward), :bolt(:duke),
      :bolt(:comet), :brake(:outer),
      :shift(:pip, :inward), :shift(:major, :outward),
    ],
  },
  Puzzle {
    title: "Keep the way clear",
    lesson: "Brake the inner ring, and a rival there can't ride round to block you.",
    aim: :win,
    move_limit: 2,
    meadow: 216,
    opening: [
      :bolt(:comet), :shift(:maple, :outward),
      :brake(:outer), :bolt(:maple),
      :brake(:middle), :shift(:velvet, :outward),
      :shift(:dot, :outward), :bolt(:velvet),
      :brake(:middle),
    ],
  },
  Puzzle {
    title: "One after another",
    lesson: "Line up two horses to reach their marks one round after the other.",
    aim: :win,
    move_limit: 3,
    meadow: 1,
    opening: [
      :shift(:dot, :inward), :shift(:maple, :outward),
      :shift(:toffee, :outward), :bolt(:maple),
      :shift(:comet, :outward), :shift(:velvet, :outward),
      :brake(:outer),
    ],
  },
  Puzzle {
    title: "Wait your turn",
    lesson: "If two horses would reach their marks together, hold one back with a brake.",
    aim: :win,
    move_limit: 3,
    meadow: 378,
    opening: [
      :shift(:dot, :inward), :shift(:major, :outward),
      :shift(:toffee, :outward), :brake(:outer),
      :shift(:toffee, :inward), :bolt(:maple),
      :bolt(:pip),
    ],
  },
  Puzzle {
    title: "Double trouble",
    lesson: "Make threats on two rings at once, since a brake can hold only one of them.",
    aim: :win,
    move_limit: 3,
    meadow: 124,
    opening: [
      :shift(:pip, :inward), :bolt(:major),
      :bolt(:pip), :bolt(:velvet),
      :shift(:toffee, :outward), :shift(:maple, :outward),
      :shift(:comet, :outward), :brake(:outer),
    ],
  },
]
