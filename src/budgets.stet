// Limits a search's work. A step is a look at one way into a place, so a budget, unlike a time
// limit, goes as far on a busy server as on an idle one.
pub data Budget { steps: Size? }

pub const unlimited = Budget { steps: none }

pub data OverBudget {}

pub fn Budget.spend(edit self, steps: Size) {
  left = @steps else return
  @steps = Size.of(left - steps) else fail OverBudget {}
}
