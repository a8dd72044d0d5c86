// What the director says is possible in this race. A finisher's row that goes beyond it has a slip.
import ./finishers { Finisher }
import ./race_time { RaceTime }

// With no slowest time, a time has to be under this. A spreadsheet may save 35:42 as 35:42:00.
pub const one_day: RaceTime = 24h.ms()

pub data Bounds {
  fastest_time: RaceTime? = none,
  slowest_time: RaceTime? = none,
  oldest_age: Int? = none,
}

pub spec fn Bounds.allow(self, runner: Finisher) -> Bool {
  is_too_old = @oldest_age is some(oldest) and runner.age is some(age) and age > oldest
  @allow_time(runner.gun) and @allow_time(runner.chip) and not is_too_old
}

spec fn Bounds.allow_time(self, cell: RaceTime?) -> Bool {
  time = cell else return true
  is_too_fast = @fastest_time is some(fastest) and time < fastest
  is_too_slow = if @slowest_time is some(slowest) {
    time > slowest
  } else {
    time >= 24 * 60 * 60 * 1000
  }

  not is_too_fast and not is_too_slow
}
