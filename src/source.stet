// Where the recording comes from, so that a mended copy is never put in its place.
import io

// The file is kept open, so that it can be recognized whatever becomes of its name. There's none if
// standard input has to be read in order, and then the name leads to it.
pub type Source { name: Path, file: io.File? }

const standard_input: Path = "/dev/stdin"

// Opens the recording, which is on standard input if there's no path.
pub fn open(path: Path?) -> Source {
  if path is some(name) { return Source { name, file: io.open(name) } }
  Source { name: standard_input, file: io.open_stdin() }
}

pub fn Source.reader(self) -> io.Reader {
  if @file is some(file) { file.reader() } else { io.stdin() }
}

// Whether this is the file that was opened, or one that has taken its name since.
pub fn Source.is_file(self, target: io.Stat) -> Bool {
  [@stat(), io.stat(@name)].any(stat => stat is some(known) and known.is_same_file(target))
}

// Whether the bytes may have come from a file that `is_file` can't recognize, as a pipe's may.
pub fn Source.is_unknown(self) -> Bool { @stat()?.kind != :file }

fn Source.stat(self) -> io.Stat? {
  if @file is some(file) { file.stat() } else { io.stat(@name) }
}
