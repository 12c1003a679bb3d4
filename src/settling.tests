import io
import system { FakeDisk }
import ./helpers { file_id }

with Fs, Disk, FileInfo, FileControl = FakeDisk.new()

test judge {
  [:placed, :absent]             => :undo
  [:placed, :placed]             => :finish
  [:committed, :placed]          => :finish
  [:committed, :placed, :absent] => none
}

test "a file that has changed since it was surveyed is damage" {
  var locked = Store.open_or_create("chat").lock()
  txn = locked.begin(Set())
  committed = `{"batches":[[1,{"is_committed":true,"values":{},"siblings":[]}]]}`
  io.save("chat/users/ann.json", each(committed, `{"batches":[]}`))
  expect settle_file(locked, file_id("user:ann"), txn, each(Verdict.all)) fails Damage.interference(
    _, _,
  )
}
