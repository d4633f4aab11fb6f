// Fields that several modules' tests drive on.
import ../field { Column, Field }
import ../ground { Ground }

// 30 meters of one kind of ground, which rises by `rise` units in each column.
pub fn ramp(ground: Ground, rise: Int) -> Field {
  depth = if ground is :rock { 0 } else { 200 }
  Field.new(List.filled_by(300, index => Column.new(index * rise - depth, depth, ground)))
}

pub fn flat(ground: Ground) -> Field { ramp(ground, 0) }

pub fn sand_in(field: Field) -> List<Int> { field.columns.map(column => Int(column.sand)) }
