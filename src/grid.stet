// Places and directions on a floor plan. North is up, and (0, 0) is the top left.

pub table Direction | dx: Int | dy: Int {
  north             | 0       | -1
  east              | 1       | 0
  south             | 0       | 1
  west              | -1      | 0
}

pub table opposite(direction: Direction) -> Direction {
  :north => :south
  :east  => :west
  :south => :north
  :west  => :east
}

pub data Cell { x: Int, y: Int }

pub fn Cell.toward(self, direction: Direction) -> Cell {
  claim match direction {
    :north => result.x == @x and result.y == @y - 1
    :east => result.x == @x + 1 and result.y == @y
    :south => result.x == @x and result.y == @y + 1
    :west => result.x == @x - 1 and result.y == @y
  }

  Cell { x: @x + direction.dx, y: @y + direction.dy }
}

pub fn Cell.distance(self, other: Cell) -> Int { (@x - other.x).abs() + (@y - other.y).abs() }

test "a step is undone by the opposite step" {
  direction = each(Direction.all)
  cell = Cell { x: 3, y: 5 }
  expect cell.toward(direction) != cell
  expect cell.toward(direction).toward(opposite(direction)) == cell
}
