// Terms and lemmas for counting a schedule's cutters.
part of schedule

// A job only books cutters for its needs before this day.
spec fn booking_end(needs: [Size], fallback: Fallback?) -> Int {
  if fallback is some(plenty) { min(plenty.day, needs.size) } else { needs.size }
}

spec fn needs_to_book(needs: [Size], fallback: Fallback?) -> Int {
  sum_before(needs, booking_end(needs, fallback))
}

spec fn unmet_for(unmet: [Needs], job: Int) -> Int {
  unmet.sum(needs => if needs.job == job { needs.count } else { 0 })
}

spec fn waiting_for(waiting: [(Fallback, Needs)], job: Int) -> Int {
  waiting.sum(((_, needs)) => if needs.job == job { needs.count } else { 0 })
}

proof fn rest_is_left_to_fallback(needs: [Size], rest: [Size], end: Int) {
  require rest.size == needs.size and 0 <= end <= needs.size
  require every day, count in rest {
    count == if day < end { 0 } else { needs[day] }
  }

  claim sum_before(needs, end) + rest.sum() == needs.sum()

  prove rest[..end].sum() == 0 and rest[end..] == needs[end..]
}
