// What the director says is possible in this race. A finisher's row that goes beyond it has a slip.
import ./finishers { Finisher }
import ./race_time { RaceTime }

pub data Bounds { fastest_time: RaceTime? = none, oldest_age: Int? = none }

pub spec fn Bounds.allow(self, runner: Finisher) -> Bool {
  is_too_fast = @fastest_time is some(fastest)
    and ((runner.gun is some(gun) and gun < fastest)
      or (runner.chip is some(chip) and chip < fastest))
  is_too_slow = (runner.gun is some(gun) and gun >= 24 * 60 * 60 * 1000)
    or (runner.chip is some(chip) and chip >= 24 * 60 * 60 * 1000)
  is_too_old = @oldest_age is some(oldest) and runner.age is some(age) and age > oldest
  not is_too_fast and not is_too_slow and not is_too_old
}
