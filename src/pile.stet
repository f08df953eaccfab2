// The folder of copies of the notices that were set aside.
import io
import tasks
import unix { FileControl }

const sync_interval = 50ms

// One folder of the pile, which is made when its first notice is added, and then kept open.
pub type Shelf { pile: read io.Folder, path: Str, subfolder: io.Folder? = none }

pub fn Shelf.new(pile: read io.Folder, path: Str) -> Shelf { Shelf { pile, path } }

// The copy isn't durable until the pile is synced.
pub fn Shelf.add(edit self, name: Str, notice: [u8]) {
  claim if succeeds {
    io.Folder.create_new(path: name) returned _ and io.File.write_at(_, 0, notice) returned _
  }

  if @subfolder is none and not @path.is_empty() {
    @pile.make_folders(@path, durable: false)
    @subfolder = @pile.subfolder(@path)
  }

  folder = @subfolder else @pile
  file = folder.create_new(name, replacing: none)
  file.write_at(0, notice)
  file.close()
}

// Keeps the disk writing while `fill` runs. The caller still has to sync the pile afterward, but
// that then has little left to do.
pub fn with_early_syncs<T: Owned, E>(pile: io.Folder, fill: fn() -> T fails E | io.Error) -> T {
  (filled, _) = tasks.all(
    () => {
      outcome = fill()
      tasks.cancel_siblings()
      outcome
    },
    () => keep_syncing(pile),
  )

  filled
}

// A lost write may be reported to just one sync, so none that begins is abandoned or ignored.
fn keep_syncing(pile: io.Folder) {
  while tasks.sleep(sync_interval) is :woke {
    match tasks.uncanceled(forever, () => FileControl.sync_filesystem(pile.handle)) {
      :done | :failed(:busy) => {}
      :failed(:invalid | :unsupported) => return  // This disk can only be synced a file at a time.
      :failed(reason) => fail pile.error("", reason)
      :timed_out | :canceled | :malformed => fail pile.error("", :other)
    }
  }
}
