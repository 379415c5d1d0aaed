// How the operators' tasks ask the monitor for a check, and how they get its outcome.
import tasks
import ./shoot { Pass }
import ./stage { Look, LookRefusal, Status }

// Every check works out the status. It only takes a snapshot as well if it's asked to.
pub type Request = status | snapshot

// The levels for a mark. The pass comes with them, since a switch may be saved ahead of the mark.
pub type Snapshot = taken(Pass, Look) | refused(LookRefusal)

// The outcome of the latest check, and what's wanted of the next.
pub type Notice {
  status: Status = :unmarked,
  checked_at: MonotonicTime = MonotonicTime.distant_past(),
  checks: u64 = 0,
  snapshot: Snapshot? = none,  // from the latest check that took one
  request: Request? = none,
}

pub shared port Posted = Notice { ask, request, post, check_count, latest, snapshot }

pub const status_changed = tasks.Notify.new()
const check_wanted = tasks.Notify.new()
const check_done = tasks.Notify.new()

pub fn Notice.new() -> Notice { Notice {} }

// One check serves every task that's waiting, so a request for a snapshot stands until it's made.
pub fn Notice.ask(edit self, request: Request) {
  claim @request == if old @request is some(:snapshot) { Request.snapshot } else { request }

  if @request is not some(:snapshot) { @request = request }
  check_wanted.wake_all()
}

pub fn Notice.request(self) -> Request? { @request }

pub fn Notice.post(edit self, status: Status, checked_at: MonotonicTime, take snapshot: Snapshot?) {
  claim every now: MonotonicTime { @latest(now) == status.after(now - checked_at) }
  claim identical(@snapshot(), if old snapshot is none { old @snapshot } else { old snapshot })

  @checked_at = checked_at
  @checks +%= 1
  @request = none

  // The task that asked for the last snapshot may not have woken yet.
  if snapshot is not none { @snapshot = snapshot }
  check_done.wake_all()
  if status == @status { return }
  @status = status
  status_changed.wake_all()
}

pub fn Notice.check_count(self) -> u64 { @checks }

pub fn Notice.latest(self, now: MonotonicTime) -> Status {
  claim if result is :ready(_) { result == @status and now - @checked_at <= 500ms }

  @status.after(now - @checked_at)
}

pub fn Notice.snapshot(self) -> Snapshot? { @snapshot }

// Has a check made at once. Returns false if this task is canceled first.
pub fn wait_for_check(request: Request) -> Bool {
  claim Posted.ask(request) called

  count = Posted.check_count()
  Posted.ask(request)
  check_done.wait_until(forever, () => Posted.check_count() != count)
}

// Waits until a check is wanted, or for `limit` at most.
pub fn wait_for_request(limit: Duration) {
  _ = check_wanted.wait_until(limit, () => Posted.request() is not none)
}
