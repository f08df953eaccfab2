import system { FakeDisk }

with Fs, Disk, FileInfo, FileControl = FakeDisk.new()

// Takes long enough for two early syncs.
fn fill_slowly() -> Int {
  pile = io.Folder.open_or_create("pile")
  with_early_syncs(pile, () => {
    var shelf = Shelf(pile, "2026/may")
    shelf.add("a", "first")
    _ = tasks.sleep(sync_interval * 5 / 2)
    shelf.add("b", "second")
    2
  })
}

test "the disk is synced while the pile is filled, and no longer" {
  expect fill_slowly() == 2
  expect FileControl.sync_filesystem.calls.size == 2
  expect io.read_text("pile/2026/may/a") == "first"
  expect io.read_text("pile/2026/may/b") == "second"
}

test "an early sync that fails is reported" {
  FileControl.sync_filesystem.answer_next(:failed(:full))
  expect fill_slowly() fails io.Error { reason: :full, .. }
}

test "a disk that can't be synced whole does without early syncs" {
  FileControl.sync_filesystem.answer_next(:failed(each(:invalid, :unsupported)))
  expect fill_slowly() == 2
  expect FileControl.sync_filesystem.calls.size == 1
}

test "an early sync that can't begin is tried again" {
  FileControl.sync_filesystem.answer_next(:failed(:busy))
  expect fill_slowly() == 2
  expect FileControl.sync_filesystem.calls.size == 2
}
