// Walks a backlog in order of name, and deals its notices out in batches. A folder is only listed
// when its turn comes, so the walk never holds all the names.
import io
import system
import unix { FileInfo }

// Enough notices that opening their folder, or handing them to a core, costs little.
pub const default_group_size = 256

// A batch's rows wait in memory for their turn, so even a whole folder's batch has a limit.
const max_groups_of_folder = 16

// Some neighboring files of one folder, whose path is empty if it's the backlog itself. Their names
// are joined by slashes, which takes a third of the memory that a list would.
pub type Group { pub readonly folder: Text, joined_names: Text, size: Int }
  claim @size == @paths().size

pub spec fn Group.paths(self) -> List<[u8]> {
  @joined_names.bytes.parts('/').map(name => path_in(@folder, name))
}

spec fn path_in(folder: [u8], name: [u8]) -> [u8] {
  if folder.is_empty() { name } else { folder + ['/'] + name }
}

fn Group.names(self) -> List<Str> { @joined_names.split('/').list() }

// Returns the first notice if it can be read. If it can't, `read_each` will say why.
pub fn Group.peek(self, backlog: io.Folder) -> List<u8>? {
  backlog.read(join_path(@folder, @joined_names.cut('/').0)) catch _ { none }
}

pub type Contents = notice(List<u8>) | unreadable(io.Error)

// Calls `visit` with each file's path in the backlog, its name and its contents.
pub fn Group.read_each<E>(self, backlog: io.Folder, visit: fn(Str, Str, Contents) fails E) {
  // A read by a bare name takes fewer system calls. If the folder can't be opened, reading by the
  // whole path gives each notice its own reason.
  folder: io.Folder? = if @folder.is_empty() {
    none
  } else {
    backlog.subfolder(@folder) catch _ { none }
  }

  var path = join_path(@folder, "")
  name_at = path.size
  for name in @names() {
    path.truncate(name_at)
    path.add(name)
    contents = Contents.notice(
      if folder is some(open) { open.read(name) } else { backlog.read(path) }
    ) catch e {
      Contents.unreadable(e)
    }

    visit(path, name, contents)
  }
}

fn join_path(folder: Str, name: Str) -> Text {
  if folder.is_empty() { name } else { "{folder}/{name}" }
}

// Why a subfolder that was found wasn't read when its turn came.
pub type Loss = gone | unlistable(io.Error)

pub data LostFolder { path: Text, loss: Loss }

// `lost_folder` comes right after the groups.
pub data Batch { groups: List<Group>, lost_folder: LostFolder? = none }

// What a folder's parent found at its name. The backlog itself has no parent.
type Sighting = no_parent | stat(system.Stat) | failed(io.Error)

data Unlisted { path: Text, seen: Sighting }

type Pending = folder(Unlisted) | files(Group)

spec fn paths_of(items: [Pending]) -> List<[u8]> {
  items.flat_map(item => match item {
    :folder(folder) => [folder.path.bytes]
    :files(group) => group.paths()
  })
}

spec fn groups_of(items: [Pending]) -> List<Group> {
  items.flat_map(item => if item is :files(group) { [group] } else { [] })
}

// The next thing to visit is the last of `pending`.
pub type Walk {
  pending: List<Pending>,
  unlisted_folders: Int,
  core_count: Int,
  group_size: Int,
  pub readonly files_found: Int = 0,
  found: ProofOnly<List<Pending>>,
  visited: ProofOnly<List<Pending>> = proof_only([]),
}
  claim @group_size > 0

  // All that has been found is either waiting or has been visited, and only once.
  claim is_permutation(@found, @visited + @pending)

pub fn Walk.new(core_count: Int, group_size: Int = default_group_size) -> Walk {
  require group_size > 0

  pending: List<Pending> = [:folder(Unlisted { path: "", seen: :no_parent })]
  Walk { found: proof_only(pending), pending, unlisted_folders: 1, core_count, group_size }
}

// Returns none after the last batch, and fails if the backlog itself can't be listed.
pub fn Walk.next_batch(edit self, backlog: io.Folder) -> Batch? {
  // A batch has just the groups that were visited for it, and the walk only ends once it has
  // visited everything.
  claim if succeeds {
    match result {
      some(batch) => groups_of(@visited) == groups_of(old @visited) + batch.groups
      none => groups_of(@visited) == groups_of(old @visited) and is_permutation(@found, @visited)
    }
  }

  // Nothing in a listing is dropped, and a lost folder is always reported.
  claim if succeeds {
    every Unlisted.list(folder, _, _) returned listing {
      (every item in listing.contents { @found.has(item) })
        and if listing.loss is some(loss) {
          result is some(batch) and batch.lost_folder == LostFolder { path: folder.path, loss }
        }
    }
  }

  var groups = List<Group>(), size = 0
  while size < @group_size or @should_finish_folder(groups) {
    // A lost folder ends the batch, so none has been met yet.
    invariant every Unlisted.list returned listing {
      listing.loss is none and every item in listing.contents { @found.has(item) }
    }

    next = @pending.pop() else break
    @visited = proof_only(@visited + [next])
    match take next {
      :folder(folder) => {
        @unlisted_folders -= 1
        Listing { contents, loss } = folder.list(backlog, @group_size)
        @add_pending(contents)
        if loss is some(why) {
          return Batch { groups, lost_folder: LostFolder { path: folder.path, loss: why } }
        }
      }
      :files(group) => {
        size += group.size
        groups.push(group)
      }
    }
  }

  if groups.is_empty() { none } else { Batch { groups } }
}

// Cores that work in the same folder wait for the system's locks on it. So each gets a folder to
// itself, until too few are left to keep them all busy.
fn Walk.should_finish_folder(self, batch: [Group]) -> Bool {
  1 < @core_count <= @unlisted_folders
    and batch.size < max_groups_of_folder
    and @pending.last() is some(:files(next))
    and next.folder == batch[batch.size - 1].folder
}

fn Walk.add_pending(edit self, take contents: List<Pending>) {
  claim @found == old @found + old contents and @visited == old @visited

  @found = proof_only(@found + contents)
  while contents.pop() is some(item) {
    invariant is_permutation(@found, @visited + @pending + contents)

    match item {
      :folder(_) => @unlisted_folders += 1
      :files(group) => @files_found += group.size
    }

    @pending.push(item)
  }
}

// A lost folder may have contents, if another one has taken its name.
data Listing { contents: List<Pending> = [], loss: Loss? = none }

fn Unlisted.list(self, backlog: io.Folder, group_size: Int) -> Listing {
  // Only the backlog itself stops the walk, and any other folder is either listed or lost.
  claim if fails { @seen is :no_parent }
  claim if succeeds and result.loss is none { list_folder returned _ }

  match @seen {
    :no_parent => Listing { contents: list_folder(backlog, "", group_size) }
    :stat(seen) => @list_subfolder(backlog, seen, group_size) catch e { @unlistable(e) }
    :failed(error) => @unlistable(error)
  }
}

fn Unlisted.unlistable(self, error: io.Error) -> Listing {
  Listing { loss: Loss.unlistable(io.Error { ..error, path: @path }) }
}

fn Unlisted.list_subfolder(
  self,
  backlog: io.Folder,
  seen: system.Stat,
  group_size: Int,
) -> Listing {
  folder = backlog.subfolder(@path) catch e {
    if e.reason is :missing | :not_folder | :link { return Listing { loss: :gone } }
    fail e
  }

  is_same = folder.stat() is some(now) and now.is_same_file(seen)
  contents = list_folder(folder, @path, group_size)
  Listing { contents, loss: if is_same { none } else { :gone } }
}

// What's renamed in the middle of a listing could be missed under both names. So if the folder
// changes meanwhile, it's listed once more, and the names from both are kept.
fn list_folder(folder: io.Folder, path: Str, group_size: Int) -> List<Pending> {
  at_first = folder.stat()
  entries = in_order(read_entries(folder))
  contents = group_entries(folder, path, entries, group_size)
  if folder.stat() == at_first { return contents }
  group_entries(folder, path, in_order(entries + read_entries(folder)), group_size)
}

fn in_order(take entries: List<unix.Entry>) -> List<unix.Entry> {
  claim every entry in old entries {
    any kept in result { kept.name == entry.name }
  }

  claim every i in 1..result.size { result[i - 1].name < result[i].name }

  entries.sort_by(entry => entry.name[..])
  entries.dedup_by(entry => entry.name[..])
  entries
}

fn group_entries(
  folder: io.Folder,
  path: Str,
  entries: [unix.Entry],
  group_size: Int,
) -> List<Pending> {
  // Each name is there once, and in order.
  claim paths_of(result) == entries.map(entry => path_in(path, system.escaped_name(entry.name)))

  var contents = List<Pending>()
  for at, entry in entries {
    invariant paths_of(contents)
      == entries[..at].map(each => path_in(path, system.escaped_name(each.name)))
    invariant if contents.last() is some(:files(group)) { group.folder == path }

    name = entry.text()
    if name.has('/') { panic("a name in a listing has no slash") }
    if look_at_folder(folder, name, entry.kind) is some(seen) {
      contents.push(:folder(Unlisted { path: join_path(path, name), seen }))
    } else if edit contents.last() is some(:files(group)) and group.size < group_size {
      group.joined_names.add("/{name}")
      group.size += 1
    } else {
      contents.push(:files(Group { folder: path, joined_names: name, size: 1 }))
    }
  }

  contents
}

// io's listings look up each file, which would keep the other cores waiting, and file_trees
// silently leaves out a subfolder that's renamed while it's at work.
fn read_entries(folder: io.Folder) -> List<unix.Entry> {
  match take FileInfo.read_folder(folder.handle) {
    :ok(found) => found
    :failed(reason) => fail folder.error("", reason)
  }
}

// Some file systems don't give kinds in their listings. A name that has gone by now, or whose kind
// can't be found out, is treated as a file, and so is reported when it can't be read.
fn look_at_folder(parent: io.Folder, name: Str, kind: system.FileKind) -> Sighting? {
  if kind is not (:folder | :unknown) { return none }
  found = parent.stat(name) catch e {
    return if kind is :folder { :failed(e) } else { none }
  }

  if found is some(seen) and seen.kind is :folder { :stat(seen) } else { none }
}
