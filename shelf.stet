// Follows the count of one product at one location from day to day.
//
// A day is a Date's `day_number`. Counts are i128s, since receipts may add up to more than an Int.

pub type Shelf { at_first: i128, levels: List<Level> }
  claim every j in 0..@levels.size, i in 0..j { @levels[i].day < @levels[j].day }

// The count from this day until the next level's.
type Level { day: Int, units: i128 }

pub fn Shelf.new(units: i128) -> Shelf {
  claim every day: Int { result.on(day) == units }

  Shelf { at_first: units, levels: [] }
}

// The count at the end of this day.
pub fn Shelf.on(self, day: Int) -> i128 {
  count = @levels_by(day)
  if count == 0 { @at_first } else { @levels[count - 1].units }
}

// The lowest count on this day or any later one.
pub fn Shelf.lowest_from(self, first: Int) -> i128 {
  claim every day: Int { day < first or result <= @on(day) }
  claim any day: Int { day >= first and result == @on(day) }

  var lowest = @on(first)
  spec var lowest_day = first
  for at in @levels_by(first)..@levels.size {
    invariant first <= lowest_day <= Int.max_value(), lowest == @on(lowest_day)

    spec lowest_day = if @levels[at].units < lowest { @levels[at].day } else { lowest_day }
    lowest = min(lowest, @levels[at].units)
  }

  lowest
}

// Changes the count on this day and every later one.
pub fn Shelf.add_from(edit self, first: Int, units: i128) {
  proved require every day: Int {
    day < first or i128.min_value() <= @on(day) + units <= i128.max_value()
  }

  claim never panics
  claim every day: Int {
    @on(day) == (old self).on(day) + if day >= first { units } else { 0 }
  }

  prove every level in @levels { @on(level.day) == level.units }
  at = @levels.partition_point(level => level.day < first)
  if at == @levels.size or @levels[at].day > first {
    @levels.insert(at, Level { day: first, units: @on(first) })
  }

  prove every i in at..@levels.size {
    i128.min_value() <= @levels[i].units + units <= i128.max_value()
  }

  for edit level in @levels[at..] { level.units += units }
}

fn Shelf.levels_by(self, day: Int) -> Size { @levels.partition_point(level => level.day <= day) }
