// Finds which names fail together, in a batch that failed although both of its halves passed.
//
// The batch is run again, in case the failure was chance. Then pieces of it are left out in turn,
// each half the size of the last, and stay out if the rest still fails. The names that remain are a
// combination. All the others then start over, since they may hold another.
//
// Names that have only passed apart get one run together first, and are narrowed if that fails.
import ./packing { Batch, is_drawn_from }

// The piece of the suspects that the next run leaves out.
data Piece { start: Size, width: Size } where width >= 1

type Stage = checking | shrinking(Piece) | done

// What was known of the names when they failed together.
pub type Cause = halves_passed | each_passed

// `members` are the names of the batch that it's about, and they and the other lists are positions.
// `cause` is none unless they have failed together. Once it's done, `suspects` has those that were
// cleared. `failures` and `passes` have the runs so far, for proofs.
pub type Narrowing {
  pub readonly batch: Batch,
  pub readonly members: List<Size>,
  pub readonly cause: Cause?,
  stage: Stage = :checking,
  suspects: List<Size>,
  set_aside: List<Size> = [],
  pub readonly combinations: List<List<Size>> = [],
  failures: ProofOnly<List<List<Size>>> = proof_only([]),
  passes: ProofOnly<List<List<Size>>> = proof_only([]),
}
  // A combination is exactly the names of a run that failed, and never just one name.
  claim every combination in @combinations { combination.size >= 2 and @failures.has(combination) }
  claim if @stage is :shrinking(_) { @suspects.size >= 2 and @failures.has(@suspects) }
  claim if @stage is :shrinking(piece) { can_leave_out(piece, @suspects.size) }
  claim if @stage is :checking { @suspects.size >= 2 }
  claim if @cause is none { @stage is not :shrinking(_) and @combinations.is_empty() }
  claim @members.size >= 2 and is_drawn_from(@members, @batch)
  claim if @cause == :halves_passed {
    every position: Size { @members.has(position) == @batch.has(position) }
  }

  // Each member is in exactly one place, and no other name is in any.
  claim every position: Size {
    @suspects.count_of(position)
        + @set_aside.count_of(position)
        + @combinations.sum(combination => combination.count_of(position))
      == if @members.has(position) { 1 } else { 0 }
  }

  claim @stage is :shrinking(_) or @set_aside.is_empty()
  claim if @stage is :done { @suspects.size <= 1 or @passes.has(@suspects) }

// The names of each run that passed.
pub spec fn Narrowing.successes(self) -> [List<Size>] { @passes }

// The members that are in no combination.
spec fn Narrowing.is_left_over(self, position: Size) -> Bool {
  @members.has(position) and every combination in @combinations { not combination.has(position) }
}

// Whether the name is in no combination, and all such names passed together, or it's the only one.
pub spec fn Narrowing.has_cleared(self, position: Size) -> Bool {
  @stage is :done
    and @is_left_over(position)
    and ((every other: Size { other == position or not @is_left_over(other) })
      or any run in @passes {
        every other: Size { run.has(other) == @is_left_over(other) }
      })
}

// Whether the name failed together with others, and hasn't been cleared since.
pub spec fn Narrowing.holds(self, position: Size) -> Bool {
  @cause is not none and @members.has(position) and not @has_cleared(position)
}

// For a batch that failed although both of its halves passed.
pub fn Narrowing.new(batch: Batch) -> Narrowing {
  require batch.size() >= 2
  claim result.batch == batch and result.failures.is_empty() and result.passes.is_empty()
  claim result.cause == :halves_passed

  members = List.filled_by(batch.size(), index => Size(batch.start + index))
  Narrowing { batch, members, cause: :halves_passed, suspects: members }
}

// For some names of a batch that have each passed, but haven't been tried together.
pub fn Narrowing.of_untried(batch: Batch, members: [Size]) -> Narrowing {
  proved require members.size >= 2 and is_drawn_from(members, batch)
  claim result.batch == batch and result.members == members and result.cause is none
  claim result.failures.is_empty() and result.passes.is_empty()

  Narrowing { batch, members, cause: none, suspects: members }
}

// Returns the names to run next, or none if there's no more to find out.
pub fn Narrowing.next_run(self) -> List<Size>? {
  claim (result is none) == @is_done()
  claim if result is some(positions) { positions.size >= 2 and is_drawn_from(positions, @batch) }

  match @stage {
    :checking => copy @suspects
    :shrinking(piece) => @suspects[..piece.start] + @suspects[piece.end(@suspects.size)..]
    :done => none
  }
}

// Records how the names from `next_run` did.
pub fn Narrowing.record(edit self, has_failed: Bool) {
  require @stage is not :done
  claim if (old self).next_run() is some(tried) {
    @failures == if has_failed { old @failures + [tried] } else { old @failures }
      and @passes == if has_failed { old @passes } else { old @passes + [tried] }
  }

  claim @batch == old @batch and @members == old @members
  claim (old @combinations).is_prefix_of(@combinations)
  claim @cause == if old @cause is none and has_failed { :each_passed } else { old @cause }

  tried = @next_run() else panic("there's a run until it's done")
  if has_failed {
    @failures = proof_only(@failures + [tried])
  } else {
    @passes = proof_only(@passes + [tried])
  }

  // That first failure stands where a whole batch's does, so the names are run again.
  if has_failed and @cause is none {
    @cause = :each_passed
    return
  }

  from_piece = match @stage {
    :checking if has_failed => Piece { start: 0, width: @suspects.size.ceil_div(4) }
    :checking | :done => {
      @stage = :done
      return
    }
    :shrinking(piece) if has_failed => {
      @set_aside.extend(@suspects[piece.start..piece.end(@suspects.size)])
      @suspects = tried
      piece
    }
    :shrinking(piece) => Piece { ..piece, start: piece.end(@suspects.size) }
  }

  if first_to_leave_out(from_piece, @suspects.size) is some(piece) {
    @stage = :shrinking(piece)
  } else {
    @combinations.push(@suspects)
    @suspects = @set_aside.sorted()
    @set_aside.clear()
    @stage = if @suspects.size >= 2 { :checking } else { :done }
  }
}

fn Piece.end(self, count: Size) -> Size { min(@start + @width, count) }

// At least two names have to stay. One name has passed already, as a part of its half.
fn can_leave_out(piece: Piece, count: Size) -> Bool {
  piece.start < count and count - (piece.end(count) - piece.start) >= 2
}

// Returns the first piece to try, from this one on, or none when single names have all been tried.
fn first_to_leave_out(first: Piece, count: Size) -> Piece? {
  claim terminates
  claim if result is some(found) { can_leave_out(found, count) }

  var piece = first
  while not can_leave_out(piece, count) {
    decreases (piece.width, max(count - piece.start, 0))

    if piece.start < count {
      piece.start = piece.end(count)
    } else if piece.width > 1 {
      piece = Piece { start: 0, width: piece.width.ceil_div(2) }
    } else {
      return none
    }
  }

  piece
}

pub fn Narrowing.is_done(self) -> Bool { @stage is :done }

// The names that aren't in a combination, but haven't been cleared either, in the input's order.
pub fn Narrowing.undecided(self) -> List<Size> {
  if @is_done() { [] } else { (@suspects + @set_aside).sorted() }
}

// The names that are in no combination, once it's done.
pub fn Narrowing.cleared(self) -> List<Size> {
  claim result.size <= 1 or @successes().has(result)

  if @is_done() { copy @suspects } else { [] }
}

// The names that can't be called passed, although each was in a run that succeeded.
pub fn Narrowing.uncleared(self) -> List<Size> {
  claim every position: Size { result.has(position) == @holds(position) }

  if @cause is none { return [] }
  combined = @combinations.flat_map(combination => copy combination)
  prove every position: Size {
    combined.count_of(position) == @combinations.sum(combination => combination.count_of(position))
  }

  prove every position: Size {
    combined.has(position) == any combination in @combinations { combination.has(position) }
  }

  prove every position: Size {
    @is_left_over(position) == (@suspects.has(position) or @set_aside.has(position))
  }

  combined + @undecided()
}

// The fewest names that are known to fail together, if the search stopped while shrinking them.
pub fn Narrowing.partial_combination(self) -> List<Size>? {
  claim if result is some(positions) { positions.size >= 2 and @failures.has(positions) }

  if @stage is :shrinking(_) { copy @suspects } else { none }
}
