// Limits the work of a lookup, so that a search can give up one that costs more than it saves.

// A step is about the work of one hash lookup.
pub type Budget { steps: Int }

pub data OverBudget {}

pub fn Budget.new(steps: Int) -> Budget { Budget { steps } }

pub fn Budget.spend(edit self, steps: Size) fails OverBudget {
  if steps > @steps { fail OverBudget {} }
  @steps -= steps
}
