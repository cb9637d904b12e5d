// Keeps files open after they've been read. Once one is closed and removed, a new file can get its
// inode, and would be refused as a repeat of it.
import io
import unix { Process }

pub type KeptOpen { files: List<io.File>, max_files: Int }

// There may be more traces than the system lets a program have open, so this stays well below that.
pub fn KeptOpen.new() -> KeptOpen {
  max_files = if Process.resource_limit(:files) is :ok(limit, _) { limit / 2 } else { 0 }
  KeptOpen { files: [], max_files }
}

pub fn KeptOpen.add(edit self, take file: io.File) {
  if @files.size < @max_files { @files.push(file) }
}

// Makes room if it has to, as when the program was started with many pipes already open.
pub fn KeptOpen.open(edit self, path: Path) -> io.File {
  io.open(path) catch io.Error { reason: :too_many, .. } {
    @files.clear()
    io.open(path)
  }
}
