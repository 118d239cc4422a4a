// Where things go on the floor plan. Every length is a percentage of its width or its height, so
// the plan can take any shape.
import ../rules/bed { Bed }
import ../rules/hospital
import ../rules/patient { Ward }
import ../rules/rooms { Room }

pub data Point { x: F64, y: F64 }
pub data Area { left: F64, top: F64, width: F64, height: F64 }

// A ward has a heading and two rows of five cells. A cell has a strip for a label, and then a bed.
const heading_height = 4.4
const row_height = 14.0
const label_height = 4.3
const ward_gap = 1.4
const ward_height = heading_height + 2.0 * row_height
const column_width = 19.7
const margin = 0.75
const wall_gap = 0.35

table first_cell(room: Room) -> (Int, Int) {
  :bay_1 or :bay_3 or :bay_6          => (0, 0)
  :bay_7                              => (1, 0)
  :bay_2 or :bay_4 or :bay_8          => (2, 0)
  :bay_5                              => (3, 0)
  :single_1 or :single_2 or :single_3 => (4, 0)
  :iso_1 or :iso_2 or :iso_3          => (4, 1)
}

pub fn ward_area(ward: Ward) -> Area {
  Area {
    left: 0.0,
    top: F64(Int(ward)) * (ward_height + ward_gap),
    width: 100.0,
    height: ward_height,
  }
}

fn cells(ward: Ward, column: Int, row: Int, columns: Int, rows: Int) -> Area {
  Area {
    left: margin + F64(column) * column_width + wall_gap,
    top: ward_area(ward).top + heading_height + F64(row) * row_height - 2.0 * wall_gap,
    width: F64(columns) * column_width - 2.0 * wall_gap,
    height: F64(rows) * row_height - wall_gap,
  }
}

pub fn room_area(room: Room) -> Area {
  (column, row) = first_cell(room)
  rows = min(room.bed_count, 2)
  cells(room.ward, column, row, room.bed_count / rows, rows)
}

pub fn bed_area(bed: Bed) -> Area {
  (column, row) = first_cell(bed.room)
  columns = max(bed.room.bed_count / 2, 1)
  cell = cells(bed.room.ward, column + bed.place % columns, row + bed.place / columns, 1, 1)

  Area {
    left: cell.left + margin,
    top: cell.top + label_height,
    width: cell.width - 2.0 * margin,
    height: cell.height - label_height - margin,
  }
}

// Where the token of a bed's patient sits.
pub fn pillow(bed: Bed) -> Point {
  area = bed_area(bed)
  Point { x: area.left + 0.25 * area.width, y: area.top + area.height / 2.0 }
}

// An SVG path that bows to one side, and stops short of the tokens at both of its ends.
pub fn arrow(from: Bed, to: Bed) -> Text {
  (start, end) = (pillow(from), pillow(to))
  bend = Point {
    x: (start.x + end.x) / 2.0 + (end.y - start.y) * 0.16,
    y: (start.y + end.y) / 2.0 - (end.x - start.x) * 0.16,
  }

  "M {start.toward(bend, 3.2).text()} Q {bend.text()} {end.toward(bend, 4.8).text()}"
}

fn Point.toward(self, other: Point, distance: F64) -> Point {
  (dx, dy) = (other.x - @x, other.y - @y)
  share = distance / (dx * dx + dy * dy).sqrt()
  Point { x: @x + dx * share, y: @y + dy * share }
}

fn Point.text(self) -> Text { "{@x.to_fixed(1)} {@y.to_fixed(1)}" }

fn Area.overlaps(self, other: Area) -> Bool {
  @left < other.left + other.width
    and other.left < @left + @width
    and @top < other.top + other.height
    and other.top < @top + @height
}

test "each bed is drawn in its own room, and in no other" {
  for bed in hospital.Hospital().beds {
    expect Room.all.filter(room => room_area(room).overlaps(bed_area(bed))) == [bed.room]
  }
}
