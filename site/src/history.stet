// Counts the positions that have come up. The planner copies a game for each move that it tries, so
// a list would slow it down as the game went on. This is a search tree, whose copies share nodes.
import ./carousel { stalls_per_ring }
import ./game { Brake }
import ./herd { Places }

// This is all that counts when the starts of two rounds are compared. No brake is held then.
pub data Position { places: Places, brakes: [Brake; 3] }

pub type History { root: Tree }

type Tree = empty | node(Frozen<Node>)
type Node { digest: Digest, position: Frozen<Position>, times: Int = 1, lower: Tree, higher: Tree }

const digest_count = 1_000_003
type Digest = Int where 0 <= it < digest_count

pub fn History.new(first: Position) -> History {
  claim every asked: Position { result.times(asked) == Int(asked == first) }

  var history = History { root: :empty }
  history.add(first)
  history
}

pub fn History.times(self, position: Position) -> Int { @root.count(digest_of(position), position) }

pub fn History.add(edit self, position: Position) {
  claim every asked: Position {
    @times(asked) == (old self).times(asked) + Int(asked == position)
  }

  @root = @root.plus(digest_of(position), position)
}

// This only scatters the positions, to keep the tree shallow. It's no harm if two get the same one.
fn digest_of(position: Position) -> Digest {
  var digest: Digest = 0
  for place in position.places {
    :riding(stall) = place else continue
    digest = (digest + Int(stall.ring) * stalls_per_ring + stall.hour) * 618_041 % digest_count
  }

  digest
}

fn Node.holds(self, digest: Digest, position: Position) -> Bool {
  digest == @digest and position == @position.value
}

fn Tree.count(self, digest: Digest, position: Position) -> Int {
  :node(node) = self else return 0
  if node.holds(digest, position) { return node.times }
  if digest < node.digest { return node.lower.count(digest, position) }
  node.higher.count(digest, position)
}

fn Tree.plus(self, digest: Digest, position: Position) -> Tree {
  claim every sought: Digest, asked: Position {
    result.count(sought, asked)
      == @count(sought, asked) + Int(sought == digest and asked == position)
  }

  :node(Frozen.of(match self {
    :empty => Node { digest, position: Frozen.of(position), lower: :empty, higher: :empty }
    :node(node) if node.holds(digest, position) => Node { ..node.value, times: node.times + 1 }
    :node(node) if digest < node.digest => Node {
      ..node.value,
      lower: node.lower.plus(digest, position),
    }
    :node(node) => Node { ..node.value, higher: node.higher.plus(digest, position) }
  }))
}
