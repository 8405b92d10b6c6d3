// Reads and opens only ordinary files, since a named pipe or a device could keep the monitor
// waiting forever.
import io

// A folder is left for the read to refuse, which it does in better words.
pub fn read(path: Path) -> List<u8> {
  check_kind(path, allows_folder: true)
  io.read(path)
}

pub fn open(path: Path) -> io.File {
  check_kind(path, allows_folder: false)
  io.open(path)
}

// A missing file passes, so that the caller's own call reports it.
fn check_kind(path: Path, allows_folder: Bool) {
  found = io.stat(path) else return
  is_allowed = found.kind is :file or (allows_folder and found.kind is :folder)
  if not is_allowed { fail io.error(path, :not_file) }
}
