// Decides which batch runs next, and halves those that fail or time out while the budget lasts.
import ./names { Name }
import ./packing { Batch, Room, fits, holders }

// `unknown` is for a run that couldn't start or was interrupted, which says nothing of its names.
pub type Outcome = passed | failed | timed_out | unknown

pub data Run { batch: Batch, outcome: Outcome, was_split: Bool }

// Whether several names failed or timed out together, and nothing more was found out about them.
pub fn Run.is_unsplit_failure(self) -> Bool {
  @outcome is :failed | :timed_out and not @was_split and @batch.size() > 1
}

pub fn halves(batch: Batch) -> (Batch, Batch) {
  require batch.size() >= 2
  claim result.0.start == batch.start and result.0.end == result.1.start
  claim result.1.end == batch.end and 0 <= result.1.size() - result.0.size() <= 1

  middle = batch.start + batch.size() / 2
  (Batch { start: batch.start, end: middle }, Batch { start: middle, end: batch.end })
}

// How many of the runs had the last word on the name at this position.
spec fn final_runs(runs: [Run], position: Int) -> Int {
  runs.count(run => not run.was_split and run.batch.start <= position < run.batch.end)
}

spec fn is_part_of_one(part: Batch, batches: [Batch]) -> Bool {
  any batch in batches { batch.start <= part.start and part.end <= batch.end }
}

// A command that isn't safe to repeat has a budget of 0. `waiting` is a stack, so that a failure is
// followed down to its names before the budget is spread over other batches.
pub type Splitter {
  pub readonly packed: List<Batch>,
  pub readonly budget: Size,
  pub readonly retries: Size = 0,
  pub readonly waiting: List<Batch>,
  running: List<Batch> = [],
  pub readonly runs: List<Run> = [],
}
  // Beyond one run of each packed batch, there are no more runs than the budget allows.
  claim @waiting.size + @running.size + @runs.size == @packed.size + @retries
  claim @retries <= @budget
  claim every method { @packed == old @packed and @budget == old @budget }
  claim every run in @runs {
    if run.was_split { run.outcome is :failed | :timed_out and @budget > 0 }
  }

  // No name is dropped or doubled.
  claim every position: Int {
    holders(@waiting, position) + holders(@running, position) + final_runs(@runs, position)
      == holders(@packed, position)
  }

  // What runs is never larger than what was packed.
  claim every batch in @waiting { is_part_of_one(batch, @packed) }
  claim every batch in @running { is_part_of_one(batch, @packed) }
  claim every run in @runs { is_part_of_one(run.batch, @packed) }

pub fn Splitter.new(packed: [Batch], budget: Size) -> Splitter {
  claim result.packed == packed and result.budget == budget and result.started() == 0

  Splitter { packed: copy packed, budget, waiting: packed.reversed() }
}

// How many batches have been handed out.
pub spec fn Splitter.started(self) -> Int { @running.size + @runs.size }

pub fn Splitter.budget_left(self) -> Size { @budget - @retries }

// Returns a batch to run. Pass it to `finish` when it has ended.
pub fn Splitter.next(edit self) -> Batch? {
  claim (result is none) == (old @waiting).is_empty()
  claim if result is some(batch) {
    is_part_of_one(batch, @packed) and @running == old @running + [batch]
  }

  batch = try @waiting.pop()
  @running.push(batch)
  batch
}

// Records how a batch ended, and returns whether it was split. Both halves are paid for at once,
// since one half alone couldn't show whether the names only fail together.
pub fn Splitter.finish(edit self, batch: Batch, outcome: Outcome) -> Bool {
  claim result
    == (outcome is :failed | :timed_out and batch.size() >= 2 and old @retries + 2 <= @budget)
  claim @runs == old @runs + [Run { batch, outcome, was_split: result }]
  claim if result {
    @waiting == old @waiting + [halves(batch).1, halves(batch).0]
  }

  at = @running.find(batch) else panic("only a batch that's running can end")
  was_split = outcome is :failed | :timed_out and batch.size() >= 2 and @budget_left() >= 2
  _ = @running.remove(at)
  @runs.push(Run { batch, outcome, was_split })
  if was_split {
    (first, second) = halves(batch)
    @waiting.push(second)
    @waiting.push(first)
    @retries += 2
  }

  was_split
}

// The harm that splitting could do, given that `pack` puts each name in at most one batch.
pub proof fn nothing_is_done_twice(splitter: Splitter, position: Int) {
  require holders(splitter.packed, position) <= 1

  // No name is in two runs that succeed, whose output would both be printed.
  claim splitter.runs.count(run => run.outcome is :passed and run.batch.has(position)) <= 1

  // With no budget, no name is even started twice.
  claim if splitter.budget == 0 {
    splitter.runs.count(run => run.batch.has(position)) + holders(splitter.running, position) <= 1
  }
}

// Any batch that was run can be run again, as narrowing does.
pub proof fn what_ran_fits(splitter: Splitter, names: [Name], room: Room) {
  require every batch in splitter.packed { fits(batch, names, room) }
  claim every run in splitter.runs { fits(run.batch, names, room) }
}
