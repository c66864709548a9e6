// Where things are in the scene. Windows are one unit apart. The origin is on the street in the
// middle of the city, and y runs down.
import shading { Vec2, vec2 }
import ./rules/skyline { Column, WindowId, column_count, floor_count }

pub const alley: F32 = 0.7
pub const lobby_height: F32 = 1.6
pub const waterline: F32 = 0.7

const city_width: F32 = from_left(column_count - 1)

fn from_left(column: Column) -> F32 { F32(column) + F32(skyline.tower_of(column)) * alley }

pub fn x_of(column: Column) -> F32 { from_left(column) - city_width / 2 }
pub fn y_of(floor: Int) -> F32 { -lobby_height - F32(floor) - 0.5 }

pub fn center_of(window: WindowId) -> Vec2 {
  vec2(x_of(skyline.column_of(window)), y_of(skyline.floor_of(window)))
}

// The middles of the doors below and above a window's column.
pub fn street_door(window: WindowId) -> Vec2 { vec2(center_of(window).x, -0.6) }
pub fn roof_door(window: WindowId) -> Vec2 { center_of(window) - vec2(0, 1.2) }

// A place in line with the windows, which may be down in the street or up in the sky.
pub data Spot { column: Column, floor: Int }

// The nearest spot, unless the point is beside the city.
pub fn spot_at(point: Vec2) -> Spot? {
  if point.x.abs() > city_width / 2 + 1 { none } else { spot_nearest(point) }
}

// The column whose street door would be at this point.
pub fn doorway_at(point: Vec2) -> Column? {
  spot = try spot_at(point)
  if spot.floor < 0 and point.y < waterline { spot.column } else { none }
}

pub fn spot_nearest(point: Vec2) -> Spot {
  var column: Column = 0
  for other in 1..column_count {
    if (x_of(other) - point.x).abs() < (x_of(column) - point.x).abs() { column = other }
  }

  Spot { column, floor: (y_of(0) - point.y).round().to_int_clamped(-99, 99) }
}

pub fn Spot.window(self) -> WindowId? { skyline.window_at(@column, @floor) }
pub fn Spot.center(self) -> Vec2 { vec2(x_of(@column), y_of(@floor)) }

pub fn Spot.toward(self, goal: Spot) -> Spot {
  Spot {
    column: @column + (goal.column - @column).clamp(-1, 1),
    floor: @floor + (goal.floor - @floor).clamp(-1, 1),
  }
}

// This goes no lower than the street, and no higher than the tallest roof's doors.
pub fn Spot.moved(self, across: Int, up: Int) -> Spot {
  Spot {
    column: (@column + across).clamp(0, column_count - 1),
    floor: (@floor + up).clamp(-1, floor_count),
  }
}
