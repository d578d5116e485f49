// The follower's own files, which it keeps in .follower in the managers' folder. Each is replaced
// whole, so a crash leaves the old one or the new.
import bytes { Bytes }
import io

pub const folder_name = ".follower"

// Opens the folder, and makes it if this is the first run. Take its lock before you use it.
pub fn open(top: io.Folder) -> io.Folder {
  top.make_folders(folder_name, 0o700)
  records = top.subfolder(folder_name)
  for part in ["inbox", "pages", "names"] { records.make_folders(part) }
  records
}

pub data Damaged { file: Text }

pub Damaged is Shown {
  fn text(self) -> LogLine { "{@file} is damaged, or is from a newer version" }
}

// Returns none if the file was never saved.
pub fn load<T: Bytes<bytes.Anywhere> + Owned>(records: io.Folder, name: Str) -> T? {
  saved = records.read(name) catch io.Error { reason: :missing, .. } { return none }
  some(bytes.try_decode<T>(saved) else fail Damaged { file: records.name_of(name) })
}

// Returns the name of the record in `part` for one of the managers' folders.
pub fn name_for(part: Str, path: Str) -> Text { "{part}/{path.replace("/", "_")}" }
