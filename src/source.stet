// Where the recording comes from, and every check that keeps a mended copy from taking its place.
import file_changes
import io

// The file is kept open, so that it can be recognized whatever becomes of its name. There's none if
// standard input has to be read in order, and then the name leads to it.
pub type Source { name: Path, file: io.File? }

// Why a file is taken for the recording.
pub table IsRecording | reason: Str {
  same_file           | "--mended names the recording itself"
  begins_alike        | "--mended names a file that may be the recording, since it begins the same way"
}

const standard_input: Path = "/dev/stdin"

// Opens the recording, which is on standard input if there's no path.
pub fn open(path: Path?) -> Source {
  if path is some(name) { return Source { name, file: io.open(name) } }
  Source { name: standard_input, file: io.open_stdin() }
}

pub fn Source.reader(self) -> io.Reader {
  if @file is some(file) { file.reader() } else { io.stdin() }
}

// Fails unless the name is free, or belongs to an ordinary file that isn't the recording. `heard`
// is all that was read.
pub fn Source.check_replaceable(self, path: Path, heard: [u8]) {
  target = io.stat(path) else return
  if target.kind is :folder { fail io.error(path, :is_folder) }
  if target.kind is not :file { fail io.error(path, :not_file) }
  if @is_file(target) { fail IsRecording.same_file }

  // After `cat FILE |`, the recording is only known by its bytes, and it may have grown since.
  if @is_unknown() and begins_with(path, heard) { fail IsRecording.begins_alike }
}

// Writing takes a while, and the recording may be renamed meanwhile. So the name is checked again
// when all that's left is to put the copy in its place.
pub fn Source.replace_file(self, path: Path, mended: [u8], heard: [u8]) {
  file_changes.save_by_writer(path, out => {
    out.add(mended)
    out.sync()
    @check_replaceable(path, heard)
  })
}

// Whether a file that may be a piped recording has just these bytes. It's then best left alone,
// since a receiver that has it open would go on adding to the one that was replaced.
pub fn Source.is_saved_already(self, path: Path, bytes: [u8]) -> Bool {
  target = io.stat(path) else return false
  @is_unknown() and target.kind is :file and target.size == bytes.size and begins_with(path, bytes)
}

// Whether this is the file that was opened, or one that has taken its name since.
fn Source.is_file(self, target: io.Stat) -> Bool {
  [@stat(), io.stat(@name)].any(stat => stat is some(known) and known.is_same_file(target))
}

// Whether the bytes may have come from a file that `is_file` can't recognize, as a pipe's may.
fn Source.is_unknown(self) -> Bool { @stat()?.kind != :file }

fn Source.stat(self) -> io.Stat? {
  if @file is some(file) { file.stat() } else { io.stat(@name) }
}

// Compares a piece at a time, since the file may be large.
fn begins_with(path: Path, bytes: [u8]) -> Bool {
  var reader = io.reader(path), rest = bytes
  while reader.next() is some(piece) {
    rest = rest.strip_prefix(piece) else return piece.starts_with(rest)
  }

  rest.is_empty()
}
