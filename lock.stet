// Makes writers take turns, so that one's save can't erase another's measurement. Readers need no
// lock, since each save replaces a whole file at once.

import grants
import io
import tasks

// A phase's own file can't be locked, because each save puts a new file at its name.
const lock_file = "library.lock"

// The writer that's next holds this one while it waits. Otherwise a writer that goes straight from
// one change to another would have the lock back before anyone who's waiting had tried it again.
const next_file = "library.next"
const retry_delay = 5ms

// Calls `change` while holding the folder's lock, which ends with the call or with the process.
// Fails with an io.Error of `:busy` if others hold it for all of `max_wait`.
pub fn hold<T: Owned, E>(
  folder: grants.Writable,
  max_wait: Duration,
  change: fn() -> T fails E | io.Error,
) -> T fails E | io.Error {
  claim never uses files except [grants.Writable.with_open, grants.File.lock, change]
  claim before grants.File.lock(_, mode) { mode is :exclusive }

  var finished: T? = none
  folder.with_open(lock_file, durable: false, file => {
    folder.with_open(next_file, durable: false, next => {
      // If the writer that's next is stuck, the lock still gets one try, since it may be free.
      acquire(file, wait_for(next, max_wait) else 0s)
    })

    finished = some(change())
  }) catch e {
    // If only the closing failed, the change was made, and the caller mustn't repeat it.
    if finished is none { fail e }
  }

  finished else never
}

// Whether the function whose claim asks this is inside its `hold`, and has the lock.
pub spec fn is_held() -> Bool {
  acquire returned _ and hold never returned _ and hold never failed
}

fn acquire(file: grants.File, max_wait: Duration) fails io.Error {
  claim if succeeds { grants.File.lock returned _ }

  if wait_for(file, max_wait) is none { file.lock(:exclusive) }
}

// Locks the file and returns what's left of `max_wait`, or returns none if that runs out first.
fn wait_for(file: grants.File, max_wait: Duration) -> Duration? fails io.Error {
  for retries in 0..max_wait.ms() / retry_delay.ms() {
    if try_lock(file) { return max_wait - retry_delay * retries }
    match tasks.sleep(retry_delay) {
      :woke => {}
      :timed_out => fail file.error(:busy)
      :canceled => fail file.error(:canceled)
      :malformed => fail file.error(:other)
    }
  }

  none
}

fn try_lock(file: grants.File) -> Bool fails io.Error {
  file.lock(:exclusive) catch io.Error { reason: :busy, .. } { return false }
  true
}
