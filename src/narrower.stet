// Shares what's left of the budget among the batches that are being narrowed, by turns.
import ./narrowing { Narrowing }
import ./packing { Batch, is_drawn_from }
import ./splitting { Outcome }
import ./untried { Untried }

// `ready` has the indexes of the narrowings that are waiting for their next run, and `timed_out`
// of those that a timeout has stopped.
pub type Narrower {
  pub readonly narrowings: List<Narrowing>,
  ready: Deque<Size>,
  timed_out: Set<Size> = Set(),
  pub readonly budget_left: Size,
}

// Some names to run, and the index of the narrowing that asked.
pub data Trial { index: Size, positions: List<Size> }

// The batches that are being narrowed.
pub spec fn Narrower.batches(self) -> [Batch] { @narrowings.map(narrowing => narrowing.batch) }

// Those of them that failed although both of their halves passed.
pub spec fn Narrower.joint_batches(self) -> [Batch] {
  @narrowings.filter(one => one.cause == :halves_passed).map(one => one.batch)
}

pub fn Narrower.new(joint_failures: [Batch], budget: Size) -> Narrower {
  claim result.budget_left == budget and result.batches() == joint_failures
  claim result.joint_batches() == joint_failures

  var ready = Deque<Size>()
  for index in 0..joint_failures.size { ready.push_back(index) }
  Narrower {
    narrowings: joint_failures.map(batch => Narrowing.new(batch)),
    ready,
    budget_left: budget,
  }
}

// Has each batch's passed names tried together, and narrowed if they fail.
pub fn Narrower.add(edit self, all_untried: [Untried]) {
  proved require every one in all_untried {
    one.positions.size >= 2 and is_drawn_from(one.positions, one.batch)
  }

  claim @budget_left == old @budget_left and @joint_batches() == (old self).joint_batches()
  claim @batches() == (old self).batches() + all_untried.map(one => one.batch)

  for one in all_untried {
    @ready.push_back(@narrowings.size)
    @narrowings.push(Narrowing.of_untried(one.batch, one.positions))
  }
}

// Whether the budget is spent, with a trial still to start or a failure still to be narrowed. More
// wouldn't help a narrowing that timed out.
pub fn Narrower.is_out_of_budget(self) -> Bool {
  var has_unnarrowed = false
  for index, one in @narrowings {
    if one.cause is not none and not one.is_done() and not @timed_out.has(index) {
      has_unnarrowed = true
    }
  }

  @budget_left == 0 and (has_unnarrowed or not @ready.is_empty())
}

// The narrowings in the order of the input, with a packed batch's after those of its parts.
pub fn Narrower.in_order(self) -> List<Narrowing> { @narrowings.sorted_by(one => one.batch.end) }

// Returns a trial to run. Pass its index to `finish` when it has ended.
pub fn Narrower.next(edit self) -> Trial? {
  claim @budget_left == old @budget_left - if result is none { 0 } else { 1 }
  claim @narrowings == old @narrowings
  claim if result is some(trial) {
    @narrowings.get(trial.index) is some(narrowing)
      and narrowing.next_run() == trial.positions
      and is_drawn_from(trial.positions, narrowing.batch)
  }

  if @budget_left == 0 { return none }
  index = try @ready.pop_front()
  @budget_left -= 1
  Trial {
    index,
    positions: @narrowings[index].next_run() else panic("one that's done isn't ready"),
  }
}

// Records how a trial ended, and returns the combination that it completed, if any. A narrowing
// whose trial had no outcome goes no further. Nor does one whose trial timed out, since many names
// may be slow just because they're many.
pub fn Narrower.finish(edit self, index: Size, outcome: Outcome) -> List<Size>? {
  claim @budget_left == old @budget_left and @batches() == (old self).batches()
  claim @joint_batches() == (old self).joint_batches()
  claim if outcome is :unknown { identical(self, old self) }
  claim if outcome is :timed_out {
    result is none and identical(@narrowings, old @narrowings) and identical(@ready, old @ready)
  }

  claim before Narrowing.record(narrowing, has_failed) {
    (old @narrowings).get(index) == narrowing and has_failed == (outcome is not :passed)
  }

  if outcome is :timed_out { @timed_out.add(index) }
  if outcome is :unknown | :timed_out { return none }
  edit narrowing = @narrowings[index]
  found_before = narrowing.combinations.size
  narrowing.record(has_failed: outcome is :failed)
  if not narrowing.is_done() { @ready.push_back(index) }
  copy narrowing.combinations.get(found_before)
}

// The names that can't be called passed, although each was in a run that succeeded.
pub fn Narrower.suspects(self) -> List<Size> {
  claim every position: Size {
    result.has(position) == any narrowing in @narrowings { narrowing.holds(position) }
  }

  @narrowings.flat_map(narrowing => narrowing.uncleared())
}
