// Shares what's left of the budget among the batches that are being narrowed, by turns.
import ./narrowing { Narrowing }
import ./packing { Batch, is_drawn_from }
import ./splitting { Outcome }

// `ready` has the indexes of the narrowings that are waiting for their next run.
pub type Narrower {
  pub readonly narrowings: List<Narrowing>,
  ready: Deque<Size>,
  pub readonly budget_left: Size,
}

// Some names to run, and the index of the narrowing that asked.
pub data Trial { index: Size, positions: List<Size> }

// The batches that are being narrowed.
pub spec fn Narrower.batches(self) -> [Batch] { @narrowings.map(narrowing => narrowing.batch) }

pub fn Narrower.new(joint_failures: [Batch], budget: Size) -> Narrower {
  claim result.budget_left == budget and result.batches() == joint_failures

  var ready = Deque<Size>()
  for index in 0..joint_failures.size { ready.push_back(index) }
  Narrower {
    narrowings: joint_failures.map(batch => Narrowing.new(batch)),
    ready,
    budget_left: budget,
  }
}

// Returns a trial to run. Pass its index to `finish` when it has ended.
pub fn Narrower.next(edit self) -> Trial? {
  claim @budget_left == old @budget_left - if result is none { 0 } else { 1 }
  claim @narrowings == old @narrowings
  claim if result is some(trial) {
    @narrowings.get(trial.index) is some(narrowing)
      and narrowing.next_run() == trial.positions
      and is_drawn_from(trial.positions, narrowing.batch)
  }

  if @budget_left == 0 { return none }
  index = try @ready.pop_front()
  @budget_left -= 1
  Trial {
    index,
    positions: @narrowings[index].next_run() else panic("one that's done isn't ready"),
  }
}

// Records how a trial ended, and returns the combination that it completed, if any. A narrowing
// whose trial had no outcome goes no further.
pub fn Narrower.finish(edit self, index: Size, outcome: Outcome) -> List<Size>? {
  claim @budget_left == old @budget_left and @batches() == (old self).batches()
  claim if outcome is :unknown { identical(self, old self) }
  claim before Narrowing.record(narrowing, has_failed) {
    (old @narrowings).get(index) == narrowing and has_failed == (outcome is not :passed)
  }

  if outcome is :unknown { return none }
  edit narrowing = @narrowings[index]
  found_before = narrowing.combinations.size
  narrowing.record(has_failed: outcome is :failed)
  if not narrowing.is_done() { @ready.push_back(index) }
  copy narrowing.combinations.get(found_before)
}

// The names that can't be called passed, although their halves did pass.
pub fn Narrower.suspects(self) -> List<Size> {
  claim every position: Size {
    result.has(position) == any narrowing in @narrowings {
      narrowing.batch.has(position) and not narrowing.has_cleared(position)
    }
  }

  @narrowings.flat_map(narrowing => narrowing.uncleared())
}
