// Counts a search's work against the user's limit, which bounds both its time and its memory.
//
// A unit of work is one small thing that's tried or kept: a move, a partial layout, a tradeoff, a
// sum, or a stop in a set that's remembered. Changing what's counted changes which answer a search
// has when it gives up.

// The value of --limit.
pub type Limit = Int where it >= 1

pub const default_limit: Limit = 2_000_000

// `limit` may be 0, in a small share of another budget.
pub type Budget { pub readonly limit: Int, spent: Int = 0 }

pub fn Budget.new(limit: Int) -> Budget { Budget { limit } }

pub fn Budget.spend(edit self, work: Int) { @spent += work }

pub fn Budget.is_used_up(self) -> Bool { @spent >= @limit }

// Returns the budget for one stage of a search. It has the whole limit, or an equal share, however
// much the earlier stages spent. Pass it to `end_stage` afterward.
pub fn Budget.begin_stage(self, shares: Int = 1) -> Budget { Budget(@limit / shares) }

pub fn Budget.end_stage(edit self, stage: Budget) { @spend(stage.spent) }
