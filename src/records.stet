// The follower's own files, which it keeps in .follower in the managers' folder. Each is replaced
// whole, so a crash leaves the old one or the new.
import bytes { Bytes }
import file_details
import io

pub const folder_name = ".follower"

const part_names: List<Text> = ["inbox", "pages", "names"]

// The folder is private, so what's done through this type can't reach a manager's files. Its
// `parts` are only kept open so that no new folder can pass for one of them.
pub type Records { folder: io.Folder, parts: List<io.Folder> }

// Opens the folder, and makes it if this is the first run. Take its lock before you use it.
pub fn open(outer: io.Folder) -> Records {
  claim never uses files except [files.read, io.Folder.make_folders]

  outer.make_folders(folder_name, 0o700)
  folder = outer.subfolder(folder_name)
  for part in part_names { folder.make_folders(part) }
  parts = part_names.map(part => folder.subfolder(part))
  Records { folder, parts }
}

// Whether `outer` still has the folders that were opened.
pub fn Records.is_in(self, outer: io.Folder) -> Bool {
  if not is_named(@folder, outer, folder_name) { return false }
  for at, part in @parts {
    if not is_named(part, @folder, part_names[at]) { return false }
  }

  true
}

fn is_named(opened: io.Folder, parent: io.Folder, name: Str) -> Bool {
  file_details.metadata_in(parent, name) is some(named)
    and named.is_same_file(file_details.metadata_of(opened))
}

// Fails with :busy if another process has the lock.
pub fn Records.lock(self) -> io.Lock { @folder.lock(0s) }

pub data Damaged { file: Text }

pub Damaged is Shown {
  fn text(self) -> LogLine { "{@file} is damaged, or is from a newer version" }
}

// Returns none if the file was never saved.
pub fn Records.load<T: Bytes<bytes.Anywhere> + Owned>(self, name: Str) -> T? {
  saved = @folder.read(name) catch io.Error { reason: :missing, .. } { return none }
  some(bytes.try_decode<T>(saved) else fail @damaged(name))
}

pub fn Records.damaged(self, name: Str) -> Damaged { Damaged { file: @folder.name_of(name) } }

pub fn Records.missing(self, name: Str) -> io.Error { @folder.error(name, :missing) }

pub fn Records.save(self, name: Str, encoded: [u8]) { @folder.save(name, encoded) }

// A power cut may bring the file back.
pub fn Records.remove(self, name: Str) { @folder.remove(name, durable: false) }

// A power cut may bring some of it back.
pub fn Records.remove_tree(self, name: Str) { @folder.remove_tree(name, durable: false) }

pub fn Records.make_part(self, part: Str) { @folder.make_folders(part) }

pub fn Records.list_names(self, part: Str) -> List<Text> { @folder.list_names(part) }

pub fn Records.sync(self, part: Str) { @folder.sync(part) }

// Returns the name of the record in `part` for one of the managers' folders.
pub fn name_for(part: Str, path: Str) -> Text { "{part}/{path.replace("/", "_")}" }

// Returns the folder that a record of that name is for.
pub fn path_for(name: Str) -> Text {
  (hotel, night) = name.cut_last('_')
  "{hotel}/{night else ""}"
}
