// A program that's writing, or waiting to, is suspended, as by Ctrl-Z.

import grants { fake_folder }
import io
import retention { Index }
import sim
import system { FakeDisk }
import tasks
import ./helpers { open }

with Fs, Disk, FileInfo, FileControl = FakeDisk.new()

// Adds limonene as a program of its own, and returns whether that succeeded.
fn add_in_program(index: Index) -> Bool {
  sim.process(() => {
    _ = open().add("DB-5", "limonene", index) catch _ { return 1 }
    0
  }) == 0
}

fn time_to_add(index: Index) -> Duration {
  start = Clock.monotonic()
  _ = open().add("DB-5", "limonene", index)
  Clock.monotonic() - start
}

// Keeps the others out for this long, as a slow change does.
fn change_for(time: Duration) {
  fake_folder().with_open("library.lock", file => {
    file.lock(:exclusive)
    _ = tasks.sleep(time)
  })
}

fn limonene() -> (Int, Index) {
  entry = open().phase("DB-5").entries["limonene"]
  (entry.count, entry.index())
}

test "a suspended program that was only waiting hardly delays another, and later carries on" {
  open().add_phase("DB-5", 10)
  (_, (is_added, waited)) = tasks.all(
    () => change_for(1s),
    () => sim.pause_at_file_operation(
      50,
      1h,
      () => add_in_program(1030),
      _ => {
        _ = tasks.sleep(1s)
        time_to_add(1032)
      },
    ),
  )

  expect waited is some(time) and time <= 2s
  expect is_added and limonene() == (2, 1031)
}

// Whether the lock that keeps other writers out is taken.
fn is_change_under_way() -> Bool {
  fake_folder().with_open("library.lock", file => {
    file.lock(:exclusive) catch io.Error { reason: :busy, .. } { return true }
    false
  })
}

// The program is suspended before each of its file operations in turn, from opening the library,
// through a wait for another's change, to the end of its own.
test "wherever a writer is suspended, only its change keeps others out, and nothing is lost" {
  open().add_phase("DB-5", 10)
  last_step = 100
  step = each(1..=last_step)
  (_, (is_added, others)) = tasks.all(
    () => change_for(50ms),
    () => sim.pause_at_file_operation(
      step,
      1h,
      () => add_in_program(1030),
      _ => {
        _ = tasks.sleep(1s)
        if is_change_under_way() {
          expect time_to_add(1030) fails io.Error { reason: :busy, .. }
          return 0
        }

        waits = tasks.map_index(5, _ => time_to_add(1030))
        expect waits.all(time => time <= 2s)
        waits.size
      },
    ),
  )

  expect is_added and limonene() == (1 + (others else 0), 1030)
  if step == last_step { expect others is none }  // So no operation was left out.
}
