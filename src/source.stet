// Where the recording comes from, so that a mended copy is never put in its place.
import io

pub type Source =
  | named(Path)
  | redirected(io.Stat)  // standard input, after `< FILE`
  | stream               // any other standard input, such as a pipe

// Opens the recording, which is on standard input if there's no path.
pub fn open(path: Path?) -> (io.Reader, Source) {
  if path is some(name) { return (io.reader(name), :named(name)) }
  file = io.open_stdin() else return (io.stdin(), :stream)
  stat = file.stat()
  (file.into_reader(), :redirected(stat))
}

// Whether the recording was read from this file, under any name.
pub fn Source.is_file(self, file: io.Stat) -> Bool {
  @stat() is some(recording) and recording.is_same_file(file)
}

// Whether the bytes may have come from a file that `is_file` can't recognize, as a pipe's may.
pub fn Source.is_unknown(self) -> Bool {
  recording = @stat() else return true
  recording.kind is not :file
}

fn Source.stat(self) -> io.Stat? {
  match self {
    :named(path) => io.stat(path)
    :redirected(stat) => stat
    :stream => none
  }
}
