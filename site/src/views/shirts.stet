// A dancer has the same color in every view, and keeps it from one mark to another.
import ../rules/setup { Dancer }

// style.css has the classes from shirt-0 to shirt-7.
const color_count = 8

pub fn shirt_of(dancer: Dancer) -> HtmlName { "shirt-{dancer.id % color_count}" }
