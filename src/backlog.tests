import file_details { make_symlink }
import file_trees
import system { FakeDisk }

with Fs, Disk, FileInfo, FileControl = FakeDisk.new()

fn backlog_of(paths: [Text]) -> io.Folder {
  io.make_folders("backlog")
  for path in paths { Fs.files["backlog/{path}"] = [] }
  io.Folder.open_to_read("backlog")
}

fn batches_of(take walk: Walk, backlog: io.Folder) -> List<List<Text>> {
  var batches = List<List<Text>>()
  while walk.next_batch(backlog) is some(batch) {
    var paths =
      batch.groups.flat_map(group => { group.names().map(name => join_path(group.folder, name)) })

    if batch.lost_folder is some(folder) {
      paths.push("{if folder.loss is :gone { "lost" } else { "unlistable" }} {folder.path}")
    }

    batches.push(paths)
  }

  batches
}

// Lists the whole tree at once.
fn plain_paths(backlog: io.Folder) -> List<Text> {
  var paths = List<Text>()
  file_trees.walk_in(backlog, entry => {
    if entry.event is :found(:file) { paths.push(system.decode_file_name(entry.relative_path)) }
    :enter
  })

  paths
}

// These sort among each other, and on both sides of a slash.
const folders: List<Text> = ["", "a/", "a/a/", "a/c/", "a.d/", "c/", "c/c/c/"]
const files: List<Text> = [".hidden", "0", "a-", "a0", "b", "z", "é"]

test "a walk gives each file once, in a plain walk's order" (
  places: List<(u8, u8)>,
  cores: u8,
  group_size: u8,
) {
  backlog = backlog_of(places.map(((folder, file)) => folders[folder % 7] + files[file % 7]))
  walk = Walk(cores % 4 + 1, group_size % 3 + 1)
  expect batches_of(walk, backlog).flatten() == plain_paths(backlog)
}

test "a core gets a whole folder, until the cores outnumber the folders that are left" {
  backlog = backlog_of(["a/1", "a/2", "a/3", "b/1", "b/2", "b/3", "c/1"])
  expect batches_of(Walk(2, group_size: 2), backlog)
    == [["a/1", "a/2", "a/3"], ["b/1", "b/2"], ["b/3", "c/1"]]
}

test "a folder that's removed before its turn is reported" {
  backlog = backlog_of(["a", "b/1", "c"])
  var walk = Walk(1, group_size: 1)
  _ = walk.next_batch(backlog)
  io.remove_tree("backlog/b")
  expect batches_of(walk, backlog) == [["lost b"], ["c"]]
}

test "a folder is reported even if a new one takes its name, and the new one is read" {
  backlog = backlog_of(["a", "b/1", "c"])
  var walk = Walk(1, group_size: 1)
  _ = walk.next_batch(backlog)
  io.rename("backlog/b", "backlog/b.old")
  io.make_folders("backlog/b")
  io.save("backlog/b/2", "")
  expect batches_of(walk, backlog) == [["lost b"], ["b/2"], ["c"]]
}

test "a folder is reported if a file or a link takes its name" {
  backlog = backlog_of(["a", "b/1", "c"])
  var walk = Walk(1, group_size: 1)
  _ = walk.next_batch(backlog)
  io.rename("backlog/b", "backlog/b.old")
  if each(false, true) { make_symlink("b.old", "backlog/b") } else { io.save("backlog/b", "") }
  expect batches_of(walk, backlog) == [["lost b"], ["c"]]
}

test "a listing that gives no kinds loses nothing" {
  backlog = backlog_of(["a", "b/1"])
  entries = ["gone", "b", "a"].map(name => unix.Entry { name: name.bytes, kind: :unknown })
  FileInfo.read_folder.answer_next(:ok(entries))
  expect batches_of(Walk(1), backlog) == [["a", "b/1", "gone"]]
}

test "a listing that fails is never taken for an empty folder" {
  backlog = backlog_of(["a"])
  FileInfo.read_folder.answer_next(:failed(:other))
  expect batches_of(Walk(1), backlog) fails io.Error { reason: :other, .. }
}

test "a subfolder whose listing fails is reported, and the walk goes on" {
  backlog = backlog_of(["a", "b/1", "c"])
  var walk = Walk(1, group_size: 1)
  _ = walk.next_batch(backlog)
  FileInfo.read_folder.answer_next(:failed(:other))
  expect batches_of(walk, backlog) == [["unlistable b"], ["c"]]
}
