// Makes writers take turns, so that one's save can't erase another's measurement. Readers need no
// lock, since each save replaces a whole file at once.

import grants
import io
import tasks

// A phase's own file can't be locked, because each save puts a new file at its name.
const lock_file = "library.lock"

// The writer that's next holds this one while it waits. Otherwise a writer that goes straight from
// one change to another would have the lock back before anyone who's waiting had tried it again.
const next_file = "library.next"
const retry_delay = 5ms

// The writer that's next touches its file at each retry. If it hasn't for this long, it's taken to
// be suspended. Seeing whether the lock is idle would mean taking it, and a writer that was
// suspended just then would keep everyone out.
const patience = 500ms

// Calls `change` while holding the folder's lock, which ends with the call or with the process.
// Fails with an io.Error of `:busy` if others hold it for all of `max_wait`.
pub fn hold<T: Owned, E>(
  folder: grants.Writable,
  max_wait: Duration,
  change: fn() -> T fails E | io.Error,
) -> T fails E | io.Error {
  claim never uses files except [
    grants.Writable.with_open,
    grants.File.lock,
    grants.File.size,
    grants.File.resize,
    grants.Readable.stat,
    change,
  ]
  claim before grants.File.lock(_, mode) { mode is :exclusive }

  var finished: T? = none
  folder.with_open(lock_file, durable: false, file => {
    folder.with_open(next_file, durable: false, next => acquire(folder, file, next, max_wait))

    finished = some(change())
  }) catch e {
    // If only the closing failed, the change was made, and the caller mustn't repeat it.
    if finished is none { fail e }
  }

  finished else never
}

// Whether the function whose claim asks this is inside its `hold`, and has the lock.
pub spec fn is_held() -> Bool {
  acquire returned _ and hold never returned _ and hold never failed
}

// Locks `file` once this writer is next, or the one that's next is stuck. The wait is counted in
// retries and not by the clock, so the time that a writer spends suspended doesn't use it up.
fn acquire(folder: grants.Writable, file: grants.File, next: grants.File, max_wait: Duration)
    fails io.Error {
  claim if succeeds {
    last grants.File.lock(locked, _) returned _ and identical(locked, file)
  }

  var is_next = false, last_seen: io.Stat? = none, untouched_for = 0s
  for _ in 0..max_wait.ms() / retry_delay.ms() {
    is_next = is_next or try_lock(next)
    if is_next {
      if try_lock(file) { return }
      next.resize(next.size())  // This only changes the file's time.
    } else {
      seen = folder.readable.stat(next_file)
      untouched_for = if seen == last_seen { untouched_for + retry_delay } else { 0s }
      last_seen = seen
      if untouched_for >= patience and try_lock(file) { return }
    }

    sleep_before_retry(if is_next { file } else { next })
  }

  // Even a writer that never got to be next has one try, since the lock may be free.
  file.lock(:exclusive)
}

fn sleep_before_retry(file: grants.File) fails io.Error {
  match tasks.sleep(retry_delay) {
    :woke => {}
    :timed_out => fail file.error(:busy)
    :canceled => fail file.error(:canceled)
    :malformed => fail file.error(:other)
  }
}

fn try_lock(file: grants.File) -> Bool fails io.Error {
  file.lock(:exclusive) catch io.Error { reason: :busy, .. } { return false }
  true
}
