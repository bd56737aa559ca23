// A corridor along x from 0 to 4. Its door at x = 2 only lets one angle through.
data Corridor { door_turn: Int? }

Corridor is Maze {
  fn turns(self) -> Int { 8 }
  fn is_goal(self, cell: Cell) -> Bool { cell.x == 4 }
  fn is_open(self, cell: Cell) -> Bool {
    cell.y == 0 and 0 <= cell.x <= 4 and (cell.x != 2 or @door_turn == cell.turn)
  }
}

const entrance = Cell { x: 0, y: 0, turn: 0 }

test "it finds the shortest walk, which may turn back past zero" {
  search = explore(Corridor { door_turn: 6 }, [entrance])
  goal = search.goal else panic("there's a way through")
  walk = search.walk_to(goal)
  expect walk.size == 7 and walk[0] == entrance and walk[6] == Cell { x: 4, y: 0, turn: 6 }
}

test "with no way through, it reaches all that's before the door" {
  search = explore(Corridor { door_turn: none }, [entrance, entrance])
  expect search.goal is none and search.reached.size == 16
}

test "a start that isn't open leads nowhere" {
  expect explore(Corridor { door_turn: 0 }, [Cell { ..entrance, y: 1 }]).reached.is_empty()
}
