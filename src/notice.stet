// How the operators' tasks ask the monitor for a check, and how they get its outcome.
import tasks
import ./shoot { Pass }
import ./stage { Look, Obstacle, Status }

// The levels for a mark. The pass comes with them, since a switch may be saved ahead of the mark.
pub type Snapshot = taken(Pass, Look) | refused(Obstacle)

// The outcome of the latest check. Only the task that reads the socket makes one, since it alone
// knows when the Stage has every packet that has arrived.
pub type Notice {
  status: Status = :unmarked,
  checked_at: MonotonicTime = MonotonicTime.distant_past(),
  checks: u64 = 0,
  is_wanted: Bool = false,
  snapshot: Snapshot = :refused(:starting),  // from the latest check that was asked for one
  is_snapshot_wanted: Bool = false,
}

pub shared port Posted = Notice {
  post,
  latest,
  check_count,
  want_check,
  is_check_wanted,
  post_snapshot,
  snapshot,
  want_snapshot,
  is_snapshot_wanted,
}

pub const status_changed = tasks.Notify.new()
const check_wanted = tasks.Notify.new()
const check_done = tasks.Notify.new()

pub fn Notice.new() -> Notice { Notice {} }

pub fn Notice.latest(self, now: MonotonicTime) -> Status {
  claim if result is :ready(_) { result == @status and now - @checked_at <= 500ms }

  @status.after(now - @checked_at)
}

pub fn Notice.check_count(self) -> u64 { @checks }

pub fn Notice.is_check_wanted(self) -> Bool { @is_wanted }

pub fn Notice.want_check(edit self) {
  @is_wanted = true
  check_wanted.wake_all()
}

pub fn Notice.post(edit self, status: Status, checked_at: MonotonicTime) {
  claim every now: MonotonicTime { @latest(now) == status.after(now - checked_at) }

  @checked_at = checked_at
  @checks +%= 1
  @is_wanted = false
  check_done.wake_all()
  if status == @status { return }
  @status = status
  status_changed.wake_all()
}

pub fn Notice.snapshot(self) -> Snapshot { @snapshot }

pub fn Notice.is_snapshot_wanted(self) -> Bool { @is_snapshot_wanted }

pub fn Notice.want_snapshot(edit self) { @is_snapshot_wanted = true }

pub fn Notice.post_snapshot(edit self, take snapshot: Snapshot) {
  claim identical(@snapshot(), old snapshot)

  @snapshot = snapshot
  @is_snapshot_wanted = false
}

// Has a check made at once. Returns false if this task is canceled first.
pub fn wait_for_check() -> Bool {
  count = Posted.check_count()
  Posted.want_check()
  check_done.wait_until(forever, () => Posted.check_count() != count)
}

// Waits until a check is wanted, or for `limit` at most.
pub fn wait_for_request(limit: Duration) {
  _ = check_wanted.wait_until(limit, () => Posted.is_check_wanted())
}
