// Breadth-first search of a grid of poses.

// A place on the grid, and one of the angles that a full turn is divided into.
pub data Cell { x: Int, y: Int, turn: Int }

pub trait Maze {
  turns(self) -> Int
  is_open(self, cell: Cell) -> Bool
  is_goal(self, cell: Cell) -> Bool
}

fn neighbors(cell: Cell, turns: Int) -> [Cell; 6] {
  [
    Cell { ..cell, turn: if cell.turn == turns - 1 { 0 } else { cell.turn + 1 } },
    Cell { ..cell, turn: if cell.turn == 0 { turns - 1 } else { cell.turn - 1 } },
    Cell { ..cell, x: cell.x + 1 },
    Cell { ..cell, x: cell.x - 1 },
    Cell { ..cell, y: cell.y + 1 },
    Cell { ..cell, y: cell.y - 1 },
  ]
}

// One cell across, one cell up or down, or one cell around in either direction.
pub spec fn is_step(from: Cell, to: Cell, turns: Int) -> Bool {
  if from.turn == to.turn {
    (from.x - to.x).abs() + (from.y - to.y).abs() == 1
  } else {
    from.x == to.x
      and from.y == to.y
      and (follows(from.turn, to.turn, turns) or follows(to.turn, from.turn, turns))
  }
}

spec fn follows(turn: Int, next: Int, turns: Int) -> Bool {
  0 <= turn < turns and next == (turn + 1) % turns
}

// A walk begins at one of the starts, and steps through open cells.
pub spec fn is_walk<M: Maze>(maze: M, starts: [Cell], walk: [Cell]) -> Bool {
  walk.size > 0
    and starts.has(walk[0])
    and every i in 0..walk.size { maze.is_open(walk[i]) }
    and every i in 1..walk.size { is_step(walk[i - 1], walk[i], maze.turns()) }
}

pub spec fn has_no_way_through<M: Maze>(maze: M, starts: [Cell]) -> Bool {
  every walk: [Cell] {
    if is_walk(maze, starts, walk) { not maze.is_goal(walk[walk.size - 1]) }
  }
}

pub type Search {
  // The open cells that were reached, nearest first.
  pub readonly reached: List<Cell>,
  pub readonly goal: Cell?,

  // Each cell that was seen, and the one that it was first seen from. A start is seen from itself.
  came_from: Map<Cell, Cell>,
}

// Searches until it reaches a goal or runs out of open cells.
pub fn explore<M: Maze>(maze: M, starts: [Cell]) -> Search {
  claim if result.goal is none { has_no_way_through(maze, starts) }
  claim if result.goal is some(goal) { maze.is_open(goal) and maze.is_goal(goal) }

  // The map keeps its entries in order, so it's also the queue.
  var came_from = Map<Cell, Cell>(), reached = List<Cell>(), done = 0
  for start in starts { came_from[start] = start }
  while done < came_from.size {
    invariant every start in starts { came_from.has(start) }
    invariant every i in 0..done { is_finished(maze, came_from, came_from.key_at(i)) }

    cell = came_from.key_at(done)
    done += 1
    if not maze.is_open(cell) { continue }
    reached.push(cell)
    if maze.is_goal(cell) { return Search { reached, goal: cell, came_from } }
    see_neighbors(edit came_from, cell, maze.turns())
  }

  prove every walk: [Cell] {
    if is_walk(maze, starts, walk) { came_from.has(walk[walk.size - 1]) }
  } by {
    if is_walk(maze, starts, walk) { stays_inside(maze, starts, came_from, walk, walk.size - 1) }
  }

  Search { reached, goal: none, came_from }
}

fn see_neighbors(edit came_from: Map<Cell, Cell>, cell: Cell, turns: Int) {
  claim every next: Cell {
    if is_step(cell, next, turns) { came_from.has(next) }
  }

  claim every seen: Cell {
    if (old came_from).has(seen) { came_from.has(seen) }
  }

  claim came_from.size >= old came_from.size
  claim every i in 0..old came_from.size { came_from.key_at(i) == (old came_from).key_at(i) }

  for next in neighbors(cell, turns) { _ = came_from.position_or_insert(next, cell) }
}

// A shortest walk from a start to a cell that was reached.
pub fn Search.walk_to(self, end: Cell) -> List<Cell> {
  var walk: List<Cell> = [end], cell = end
  while @came_from[cell] != cell {
    cell = @came_from[cell]
    walk.push(cell)
  }

  walk.reversed()
}

spec fn is_finished<M: Maze>(maze: M, seen: Map<Cell, Cell>, cell: Cell) -> Bool {
  if maze.is_open(cell) {
    not maze.is_goal(cell) and every next: Cell {
      if is_step(cell, next, maze.turns()) { seen.has(next) }
    }
  } else {
    true
  }
}

// Once every cell that was seen is finished, no walk can leave them.
proof fn stays_inside<M: Maze>(
  maze: M,
  starts: [Cell],
  seen: Map<Cell, Cell>,
  walk: [Cell],
  at: Int,
) {
  require is_walk(maze, starts, walk), 0 <= at < walk.size
  require every start in starts { seen.has(start) }
  require every cell, _ in seen { is_finished(maze, seen, cell) }
  claim seen.has(walk[at])

  if at > 0 { stays_inside(maze, starts, seen, walk, at - 1) }
}
