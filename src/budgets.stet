// Limits a search's work. A step is a look at one way into a place, so a budget, unlike a time
// limit, goes as far on a busy server as on an idle one.

// The steps that a job may take. A budget is never used up, since each job starts a meter of its
// own. A plan is one job, however many searches it takes, and finding the `CLOSED` lines is
// another.
pub data Budget { steps: Size? }

pub const unlimited = Budget { steps: none }

// What's left of one job's budget. It can't be copied, so all of the job's searches share it.
pub unique type Meter { pub readonly steps_left: Size? }

pub fn Budget.start_meter(self) -> Meter { Meter { steps_left: @steps } }

pub data OverBudget {}

pub fn Meter.spend(edit self, steps: Size) {
  left = @steps_left else return
  @steps_left = Size.of(left - steps) else fail OverBudget {}
}
