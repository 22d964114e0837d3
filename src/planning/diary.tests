// A plain model of one job's days, to judge the server's estimate of its cutters in use by.
import json
import server/scenarios { move_clock }
import ../samples { date_of }
import ../scenes { Shop }

type Rate = Int where 1 <= it <= 20
type Life = Int where 20 <= it <= 100
type FewDays = Int where 1 <= it <= 4

pub type Entry =
  | pass_days(FewDays)
  | change(parts_per_day: Rate?, parts_per_cutter: Life?, is_active: Bool?)
  | issue
  | take_back

// What someone at job 1 would write down as each day ends. Today is day `made.size`.
pub data Diary {
  parts_per_day: Int = 10,
  parts_per_cutter: Int = 100,
  is_active: Bool = true,
  has_run_today: Bool = true,
  made: List<Int> = [],
  in_use: List<(Int, Int)> = [(1, 0)],  // each cutter, and the day that it was issued
}

pub fn Diary.record(edit self, shop: Shop, entry: Entry) {
  match entry {
    :pass_days(days) => for _ in 0..days {
      move_clock(24h)
      @made.push(if @has_run_today { @parts_per_day } else { 0 })
      @has_run_today = @is_active
    }
    :change(parts_per_day, parts_per_cutter, is_active) => {
      @parts_per_day = parts_per_day else @parts_per_day
      @parts_per_cutter = parts_per_cutter else @parts_per_cutter
      @is_active = is_active else @is_active
      @has_run_today = @has_run_today or @is_active
      changes = json.object()
        .put("parts_per_day", @parts_per_day)
        .put("parts_per_cutter", @parts_per_cutter)
        .put("is_active", @is_active)
      expect shop.change_job(1, changes.finish()).status() == 200
    }
    :issue => if @is_active {
      id = shop.deliver(1, 1).int_at("cutter_ids.0")
      expect shop.issue(id, 1).status() == 200
      @in_use.push((id, @made.size))
    }
    :take_back => if @in_use.size > 1 { expect shop.take_back(@in_use.remove(0).0).status() == 200 }
  }
}

// Returns the day on which the cutters in use run out, if it's within 90 days.
pub fn Diary.runs_out_on(self) -> Text? {
  var parts = 0
  for day in 0..@made.size + 90 {
    parts += @parts_per_cutter * @in_use.count(cutter => cutter.1 == day)
    if day >= @made.size and parts < @parts_per_day { return "{date_of(day)}" }
    parts = max(parts - (@made.get(day) else @parts_per_day), 0)
  }

  none
}
