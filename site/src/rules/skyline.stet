// The towers and their windows. Windows are numbered on one grid that covers the whole skyline, so
// the numbers above a low roof belong to no real window.

// Each tower, from left to right, as the number of floors in each of its columns.
const towers: List<List<Int>> = [
  [14, 14, 14, 14, 14],
  [19, 19, 22, 22, 22, 22, 22],
  [26, 26, 29, 29, 29, 29, 29, 26, 26],
  [27, 27, 27, 27, 27, 27, 27, 27, 27],
  [29, 29, 29, 33, 33, 33, 33, 33, 33, 29, 29, 29],
  [27, 27, 27, 30, 30, 30, 30, 30, 30],
  [26, 26, 26, 26, 26, 26, 24, 24, 24],
  [20, 20, 23, 23, 23, 20, 20],
  [16, 16, 16, 13, 13],
]

pub const column_count = 72
pub const floor_count = 33
pub const grid_size = column_count * floor_count

pub type Column = Int where 0 <= it < column_count
pub type WindowId = Int where 0 <= it < grid_size

// One value for each place on the grid.
pub type PerWindow<T> = List<T> where it.size == grid_size

const heights: List<Int> = towers.flat_map(tower => tower)
const tower_numbers: List<Int> = number_towers()

// Every real window, from the ground floor up.
pub const windows: List<WindowId> = list_windows()

// A part of one tower whose columns are all as tall.
pub data Wing { left: Int, width: Int, height: Int }

pub const wings: List<Wing> = list_wings()

fn number_towers() -> List<Int> {
  var numbers = List<Int>()
  for number, tower in towers { numbers.grow_by(tower.size, number) }
  numbers
}

fn list_windows() -> List<WindowId> {
  var found = List<WindowId>()
  for window in 0..grid_size {
    if exists(window) { found.push(window) }
  }

  found
}

fn list_wings() -> List<Wing> {
  var found = List<Wing>()
  for column in 0..column_count {
    height = height_of(column)
    is_same_tower = column > 0 and tower_of(column - 1) == tower_of(column)
    if is_same_tower and height_of(column - 1) == height {
      found[found.size - 1].width += 1
    } else {
      found.push(Wing { left: column, width: 1, height })
    }
  }

  found
}

pub fn height_of(column: Column) -> Int { heights[column] }
pub fn tower_of(column: Column) -> Int { tower_numbers[column] }
pub fn column_of(window: WindowId) -> Column { window % column_count }

// The ground floor is floor 0.
pub fn floor_of(window: WindowId) -> Int { window / column_count }

pub fn exists(window: WindowId) -> Bool { floor_of(window) < height_of(column_of(window)) }

pub fn is_under_roof(window: WindowId) -> Bool {
  floor_of(window) + 1 == height_of(column_of(window))
}

pub fn window_at(column: Int, floor: Int) -> WindowId? {
  if not 0 <= floor < height_of(try Column.of(column)) { return none }
  WindowId.of(floor * column_count + column)
}

// An office can reach the eight windows around it, even across the alley between two towers.
pub fn are_neighbors(a: WindowId, b: WindowId) -> Bool {
  (across, up) = (column_of(a) - column_of(b), floor_of(a) - floor_of(b))
  a != b and exists(a) and exists(b) and across.abs() <= 1 and up.abs() <= 1
}
