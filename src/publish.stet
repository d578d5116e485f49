// Brings one of the managers' folders up to date. They may keep their own files there, so the
// follower lists the names that it has used, and touches no others.
import bytes { Bytes }
import io
import ./folders { Document }
import ./records

data Names { written: List<Text> }

Names is Bytes { is_saved = true }

// Makes `documents` the follower's only files in the folder at `path`. If this fails or is cut
// short, calling it again finishes the job.
pub fn update(top: io.Folder, own: io.Folder, path: Str, documents: [Document]) {
  list = records.name_for("names", path)
  before = Set.of(records.load<Names>(own, list)?.written else [])
  wanted = Set.of(documents.map(document => document.name))
  for name in wanted.difference(before) {
    if top.exists("{path}/{name}") { fail top.error("{path}/{name}", :exists) }
  }

  own.save(list, bytes.encode(Names { written: before.union(wanted).keys() }))
  top.make_folders(path)
  folder = top.subfolder(path)
  for document in documents {
    if not has(folder, document) { folder.save(document.name, document.text) }
  }

  stale = before.difference(wanted)
  for name in stale { folder.remove(name) }

  // A run that was killed may have left the right files there without syncing their names.
  folder.sync()
  if documents.is_empty() and top.remove_folder_if_empty(path) {
    _ = top.remove_folder_if_empty(path.cut('/').0)
  }

  if not stale.is_empty() {
    own.save(list, bytes.encode(Names { written: wanted.keys() }))
  }
}

// A file that's right is left alone, so its time says when its report last changed.
fn has(folder: io.Folder, document: Document) -> Bool {
  found = folder.read(document.name) catch io.Error { reason: :missing, .. } { return false }
  found == document.text.bytes
}
