// A job that runs out keeps nothing back for a later need. It takes its cutters in the order that
// they come, for its needs in order of day.

// A walk through one job's needs. `waiting` is how many of those up to `day` have no cutter yet.
pub type Turns { needs: [Size], day: Size = 0, waiting: Int }

// `needs[day]` is how many sharp cutters the job takes on that day.
pub fn Turns.new(needs: [Size]) -> Turns { Turns { needs, waiting: needs[0] } }

// Gives the job its next `count` cutters, and returns the day of the first need that they're for.
pub fn Turns.give(edit self, count: Size) -> Size {
  while @waiting <= 0 {
    @day += 1
    @waiting += @needs[@day]
  }

  @waiting -= count
  @day
}
