// Sees that no file counts twice. One that's given twice, as by overlapping wildcards, would count
// double in the pool.
import cli
import io
import unix { Process }

pub data RepeatedFile { name: Text, earlier_name: Text }

pub fn RepeatedFile.message(self) -> Text {
  "{@name}: this file was already given, as {@earlier_name}"
}

// An inode number alone won't do, since workers' disks can use the same ones.
pub data Identity { device: Int, inode: Int }

// It keeps files open after they've been read. Once one is closed and removed, a new file can get
// its inode, and would be refused as a repeat of it.
pub type SeenFiles {
  pub readonly names: Map<Identity, Text>,  // The name that each file was first given by.
  kept_open: List<io.File>,
  max_kept_open: Int,
}

// There may be more traces than the system lets a program have open, so this stays well below that.
pub fn SeenFiles.new() -> SeenFiles {
  max_kept_open = if Process.resource_limit(:files) is :ok(limit, _) { limit / 2 } else { 0 }
  SeenFiles { names: Map(), kept_open: [], max_kept_open }
}

// Refuses the repeats that show from the start, before any time goes into reading.
pub fn refuse_repeats(files: [cli.File]) {
  var seen = SeenFiles()
  for file in files {
    stat = io.stat(file.path()) else continue  // Reading it will report that it's missing.
    seen.add(file.text(), identity_of(stat))
  }
}

// Opens `file` and passes it to `handle`, but fails if it has been seen before, under any name.
pub fn SeenFiles.open_once<E>(edit self, file: cli.File, handle: fn(io.File) fails E) {
  opened = @open(file.path())
  @add(file.text(), identify(opened))
  handle(opened)
  if @kept_open.size < @max_kept_open { @kept_open.push(opened) }
}

// Makes room if it has to, as when the program was started with many pipes already open.
fn SeenFiles.open(edit self, path: Path) -> io.File {
  io.open(path) catch io.Error { reason: :too_many, .. } {
    @kept_open.clear()
    io.open(path)
  }
}

fn SeenFiles.add(edit self, name: Str, identity: Identity) {
  if @names.get(identity) is some(earlier_name) { fail RepeatedFile { name, earlier_name } }
  @names[identity] = name
}

// It asks the open file, since a name may lead to another at any moment.
pub fn identify(file: io.File) -> Identity {
  claim if succeeds {
    last io.File.stat(file) returned stat
      and result.device == stat.device
      and result.inode == stat.inode
  }

  identity_of(file.stat())
}

fn identity_of(stat: io.Stat) -> Identity { Identity { device: stat.device, inode: stat.inode } }
