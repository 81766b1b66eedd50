// One period of the time since 0:00:00, and the running totals that its mean comes from.
import ./analyzer { Cycle }
import ./gas { Composition, PerComponent, component_count, million }

// A period can be as long as 31 days.
pub type Minutes = Int where 1 <= it <= 44_640

pub data Ending { second: Int, cycle: Cycle }

// It holds the seconds after its start, up to and including its end.
pub type Period {
  pub readonly start: Int,
  pub readonly end: Int,
  pub readonly samples: Int = 0,                             // that were published
  pub readonly rejections: Int = 0,                          // of either gas
  pub readonly totals: PerComponent = [0; component_count],  // of the samples' shares

  // Every cycle since 0:00:00, in this period or an earlier one. It takes no memory.
  pub readonly history: ProofOnly<List<Ending>> = proof_only([]),
}
  claim @start < @end

  // It has counted each cycle that ended in it once, and no other.
  claim @samples == @history.count(each => each.second > @start and is_sample(each.cycle))
  claim @rejections
    == @history.count(each => each.second > @start and each.cycle.outcome is :rejected(_))
  claim every at in 0..component_count {
    @totals[at]
      == @history.sum(each => if each.second > @start { sample_share(each.cycle, at) } else { 0 })
  }
  claim every each in @history { each.second <= @end }
  claim @totals.sum() == @samples * million
  claim every total in @totals { total >= 0 }

pub fn Period.first(minutes: Minutes) -> Period { Period { start: 0, end: 60 * minutes } }

// Returns the period that follows this one, with nothing in it.
pub fn Period.next(self) -> Period {
  Period { start: @end, end: @end + (@end - @start), history: @history }
}

// Counts a cycle that ended in this second.
pub fn Period.count(edit self, second: Int, cycle: Cycle) {
  require @start < second <= @end

  claim @start == old @start and @end == old @end
  claim @history == old @history + [Ending { second, cycle }]

  @history = proof_only(@history + [Ending { second, cycle }])
  match cycle.outcome {
    :published(_) if cycle.stream is :reference => {}
    :published(composition) => {
      @samples += 1
      for at, share in composition.shares { @totals[at] += share }
    }
    :rejected(_) => @rejections += 1
  }
}

// Whether a cycle published the well's gas.
spec fn is_sample(cycle: Cycle) -> Bool {
  cycle.stream is :sample and cycle.outcome is :published(_)
}

// What a cycle adds to a component's total. Reference gas and rejected runs add nothing.
spec fn sample_share(cycle: Cycle, at: Int) -> Int {
  :published(composition) = cycle.outcome else return 0
  if cycle.stream is :sample and 0 <= at < component_count { composition.shares[at] } else { 0 }
}

// Returns the mean of the samples' shares, or none if there were no samples.
pub fn Period.mean(self) -> Composition? {
  claim (result is none) == (@samples == 0)

  // Each running total, from the left, is the exact one rounded down.
  claim if result is some(mean) {
    every count in 0..=component_count {
      mean.shares[..count].sum() == @totals[..count].sum() / @samples
    }
  }

  if @samples == 0 { none } else { Composition.of(@totals) }
}
