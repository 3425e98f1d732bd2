// How the planners compare endings. An ending is where some stops and moves leave the home.
import ./home { Home, Instance }

// A lower cost of stops is better, then less data, and then fewer steps.
pub data Effort { stop_cost: Int = 0, data_mb: Int = 0, steps: Int = 0 }

pub Effort is Ordered

pub fn Effort.of_moving(instance: Instance, times: Int = 1) -> Effort {
  Effort { data_mb: times * instance.data_mb, steps: times }
}

pub fn Effort.of_stopping(home: Home, stops: [Size]) -> Effort {
  Effort { stop_cost: home.cost_of(stops), steps: stops.size }
}

pub fn Effort.plus(self, other: Effort) -> Effort {
  Effort {
    stop_cost: @stop_cost + other.stop_cost,
    data_mb: @data_mb + other.data_mb,
    steps: @steps + other.steps,
  }
}

// How good an ending is, where lower is better. `stranded` counts the instances that are left on
// the machine. An ending that strands any is never carried out, so its effort doesn't count.
pub type Score { pub readonly stranded: Int, pub readonly effort: Effort }

pub Score is Ordered

pub fn Score.new(stranded: Int, effort: Effort) -> Score {
  Score { stranded, effort: if stranded == 0 { effort } else { Effort {} } }
}

// The lowest score of an ending that strands this many instances.
pub fn Score.stranding(count: Int) -> Score { Score(count, Effort {}) }

// No ending scores below this.
pub fn Score.lowest() -> Score { Score.stranding(0) }

// A bar is a score that an ending has to get below to be of any use. This one asks only for plans
// that empty the machine, whatever effort they take.
pub fn Score.bar_for_plans() -> Score { Score.stranding(1) }

// Every ending scores below this.
pub fn Score.worst() -> Score { Score.stranding(Int.max_value()) }
