import grants { fake_folder }
import system { FakeDisk }

with Fs, Disk, FileInfo, FileControl = FakeDisk.new()

// Makes one change straight after another, as a tool that imports a run by `add` does.
fn keep_changing(times: Size, each_takes: Duration) {
  for _ in 0..times {
    hold(fake_folder(), forever, () => { _ = tasks.sleep(each_takes) })
  }
}

test "an analyst gets a turn during another's long import" {
  _ = tasks.all(
    () => keep_changing(200, each_takes: 327ms),
    () => {
      _ = tasks.sleep(1s)
      hold(fake_folder(), 30s, () => {})
    },
  )
}
