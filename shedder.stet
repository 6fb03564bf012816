// Lowers the advice while the pool is idle, and raises it again when work waits.
//
// This knows nothing of the center or the measurements, so it can't change what's learned.

pub type Shedder {
  // How many idle intervals in a row lower the advice. If it's none, the advice is never lowered.
  pub readonly shed_after: Int?,
  // The advice, while that's below the full count.
  pub readonly lowered: Int? = none,
  // The idle intervals in a row, since the last one that shed.
  pub readonly idle_row: Int = 0,
  // The intervals in a row that got workers back, but not all of them.
  pub readonly restored_row: Int = 0,
}
  claim 0 <= @restored_row <= 2 and (@restored_row == 0 or @lowered is not none)
  claim if @shed_after is some(after) {
    0 <= @idle_row < after
  } else {
    @idle_row == 0 and @lowered is none
  }

pub fn Shedder.new(shed_after: Int?) -> Shedder {
  require (shed_after else 1) >= 1

  Shedder { shed_after }
}

// Takes in an idle interval that ran the advised `workers`. Returns true if that lowers the advice.
pub fn Shedder.add_idle(edit self, workers: Int, min_workers: Int) -> Bool {
  require 1 <= min_workers <= workers

  after = @shed_after else return false
  @restored_row = 0
  @idle_row = (@idle_row + 1) % after
  if @idle_row > 0 or workers == min_workers { return false }

  @lowered = max(workers - max(1, workers / 10), min_workers)
  true
}

// Takes in an interval that ran the advice and had a backlog. Returns true if that raises the
// advice, which it does unless that was the full count already.
pub fn Shedder.add_waiting(edit self, full_count: Int, is_swamped: Bool) -> Bool {
  require if @lowered is some(workers) { 1 <= workers < full_count }

  @idle_row = 0
  workers = @lowered else return false
  missing = full_count - workers
  wanted = match @restored_row {
    0 => max(1, workers / 4)
    1 => workers
    else => missing
  }

  if is_swamped or wanted >= missing {
    @lowered = none
    @restored_row = 0
  } else {
    @lowered = workers + wanted
    @restored_row += 1
  }

  true
}

// Takes in a new full count. If that's no higher than the lowered advice, nothing is shed any more.
pub fn Shedder.fit_under(edit self, full_count: Int) {
  if @lowered is some(workers) and workers >= full_count {
    @lowered = none
    @restored_row = 0
  }
}
