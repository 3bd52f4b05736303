import grants { fake_folder }
import sim
import system { FakeDisk }

with Fs, Disk, FileInfo, FileControl = FakeDisk.new()

// Makes one change straight after another, as a tool that imports a run by `add` does.
fn keep_changing(times: Size, each_takes: Duration) {
  for _ in 0..times {
    hold(fake_folder(), forever, () => { _ = tasks.sleep(each_takes) })
  }
}

test "an analyst gets a turn during another's long import" {
  _ = tasks.all(
    () => keep_changing(200, each_takes: 327ms),
    () => {
      _ = tasks.sleep(1s)
      hold(fake_folder(), 30s, () => {})
    },
  )
}

type Millis = Int where 10 <= it <= 2000

test "a waiting writer goes ahead of another's next change" (change: Millis, arrival: Millis) {
  _ = tasks.all(
    () => keep_changing(arrival / change + 5, each_takes: 1ms * change),
    () => {
      _ = tasks.sleep(1ms * arrival)

      // This is long enough for the change that's under way, and too short for one more.
      hold(fake_folder(), 1ms * change + retry_delay, () => {})
    },
  )
}

// Makes one change that takes this long, and returns when it ended.
fn change_for(time: Duration) -> MonotonicTime {
  hold(fake_folder(), 1m, () => {
    _ = tasks.sleep(time)
    Clock.monotonic()
  })
}

fn check_alternation(first: Millis, second: Millis) {
  turns = tasks.map([first, second], change => List.filled_by(5, _ => change_for(1ms * change)))
  for at in 1..5 {
    expect turns[0][at - 1] < turns[1][at] and turns[1][at - 1] < turns[0][at]
  }
}

test "writers who never pause still alternate" (first: Millis, second: Millis) {
  check_alternation(first, second)
}

test "they alternate behind a writer that's stuck next in line too" (
  first: Millis,
  second: Millis,
) {
  fake_folder().with_open(next_file, next => {
    next.lock(:exclusive)
    start = Clock.monotonic()
    check_alternation(first, second)
    expect Clock.monotonic() - start <= (1ms * first + 1ms * second + 2s * 2) * 5
  })
}

test "a running writer that's next stays next, however long the others wait" (
  change: Millis,
  later: [Millis; 3],
) {
  sim.set_max_delay(0ms)  // The writers have to arrive in this order.
  arrivals: List<Int> = [0, 5] + later.map(time => time)
  ends = tasks.map(arrivals, arrival => {
    _ = tasks.sleep(1ms * arrival)
    change_for(if arrival == 0 { 2s + 1ms * change } else { 10ms })
  })

  expect ends[2..].all(end => ends[1] < end)
}

test "a writer that's stuck next in line delays the others, but doesn't stop them" {
  fake_folder().with_open(next_file, next => {
    next.lock(:exclusive)
    max_wait = each(0s, 1s)
    expect hold(fake_folder(), max_wait, () => "changed") == "changed"
  })
}

test "the wait to be next counts toward max_wait" {
  sim.set_max_delay(0ms)  // The fake disk's own delays would add to the times.
  start = Clock.monotonic()
  fake_folder().with_open(lock_file, file => {
    file.lock(:exclusive)
    waits: List<Duration> = [600ms, 1s, 800ms]
    gave_up_after = tasks.map(waits, max_wait => {
      expect hold(fake_folder(), max_wait, () => {}) fails io.Error { reason: :busy, .. }
      Clock.monotonic() - start
    })

    expect gave_up_after == waits
  })
}
