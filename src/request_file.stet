// The announcements file, which may be changed while a run is under way.
import io
import ./requests { Announcement }

// `contents` is what it held when it was last read. A pipe can only be read once.
pub type RequestFile {
  pub readonly path: Path,
  pub readonly is_piped: Bool,
  pub readonly contents: List<u8>,
}

pub data Unreadable { message: LogLine }

pub Unreadable is Shown {
  fn text(self) -> LogLine { "can't read the announcements: {@message}" }
}

// A plan was made from what the file no longer holds.
pub data Changed {}

pub Changed is Shown {
  fn text(self) -> LogLine { "the announcements file changed during the run" }
}

// Fails if the file is wrong.
pub fn open(path: Path) -> RequestFile {
  {
    is_piped = io.stat(path) is some(stat) and stat.kind != :file
    contents = io.read(path)
    _ = requests.parse(contents)
    RequestFile { path, is_piped, contents }
  } catch e {
    fail Unreadable { message: "{e}" }
  }
}

// Returns the announcements as they are now.
pub fn RequestFile.read(edit self) -> List<Announcement> {
  {
    if not @is_piped { @contents = io.read(@path) }
    requests.parse(@contents)
  } catch e {
    fail Unreadable { message: "{e}" }
  }
}

// Whether it still holds what was last read. If it's unreadable, the next `read` says why.
pub fn RequestFile.is_unchanged(self) -> Bool {
  if @is_piped { return true }
  latest = io.read(@path) catch _ { return false }
  latest == @contents
}
