import ./replay { Report }

const solution: List<Move> = [:shift(:toffee, :outward), :brake(:middle), :bolt(:toffee)]

fn third_with(moves: [Move]) -> Attempt { Attempt { ..Attempt(3), moves } }

test "only a solved try has a star, which is gold unless it had help" {
  expect third_with(solution[..each(0..3)]).award() is none
  expect third_with([:brake(:inner), :brake(:middle), :bolt(:comet)]).award() is none
  expect Attempt { ..Attempt(4), moves: solution }.award() is none
  expect third_with(solution).award() == Award { puzzle: 3, star: :gold }
  expect Attempt { ..third_with(solution), had_help: true }.award()?.star == :silver
}

test "a replay stops at the result, or at a move that isn't allowed" {
  expect third_with(solution + [:brake(:outer)]).replay() == third_with(solution).replay()
  expect third_with([:brake(:inner), :bolt(:pip)]).replay().reports
    == [Report { side: :children, text: "The children braked the inner ring." }]
}

test "Undo takes back a move and its answer, counts as help, and stops at the start" {
  (made, kept) = each((1, 0), (2, 0), (3, 2))
  expect third_with(solution[..made]).taken_back()
    == Attempt { puzzle: 3, moves: solution[..kept], had_help: true }
  expect Attempt(3).taken_back() is none
}
