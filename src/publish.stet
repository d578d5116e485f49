// Brings one of the managers' folders up to date. They may keep their own files there, so the
// follower lists the names that it has used, and touches no others.
import bytes { Bytes }
import io
import sha256
import ./folders { Document }
import ./records

// A file that's about to be made or removed. If the run is cut short, its name may be free, and a
// manager may take it. So a file of that name is only the follower's if it has these contents.
data Pending { name: Text, digest: [u8; 32] }

data Names { written: List<Text> = [], pending: List<Pending> = [] }

Names is Bytes { is_saved = true }

// Makes `documents` the follower's only files in the folder at `path`. If this fails or is cut
// short, calling it again finishes the job.
pub fn update(top: io.Folder, own: io.Folder, path: Str, documents: [Document]) {
  list = records.name_for("names", path)
  listed = records.load<Names>(own, list) else Names {}
  top.make_folders(path)
  folder = top.subfolder(path)

  // What's found of the pending files is about to be recorded, so a power cut mustn't undo it.
  if not listed.pending.is_empty() { folder.sync() }
  owned = listed.found_in(folder)
  wanted = Set.of(documents.map(document => document.name))
  stale = owned.difference(wanted)

  var pending = stale.map(name => Pending { name, digest: sha256.sha256(folder.read(name)) })
  for document in documents {
    if owned.has(document.name) { continue }
    if folder.exists(document.name) { fail folder.error(document.name, :exists) }
    pending.push(Pending { name: document.name, digest: sha256.sha256(document.text) })
  }

  own.save(list, bytes.encode(Names { written: owned.intersection(wanted).keys(), pending }))
  for document in documents {
    if not owned.has(document.name) {
      folder.save_new(document.name, document.text)
    } else if folder.read(document.name) != document.text.bytes {
      // A file that's right is left alone, so its time says when its report last changed.
      folder.save(document.name, document.text)
    }
  }

  for name in stale { folder.remove(name) }

  // A run that was killed may have left the right files there without syncing their names.
  folder.sync()
  if documents.is_empty() and top.remove_folder_if_empty(path) {
    _ = top.remove_folder_if_empty(path.cut('/').0)
  }

  if not pending.is_empty() {
    own.save(list, bytes.encode(Names { written: wanted.keys() }))
  }
}

// Returns the names of the files in the folder that are the follower's.
fn Names.found_in(self, folder: io.Folder) -> Set<Text> {
  var found = Set.of(@written.filter(name => is_file(folder, name)))
  for file in @pending {
    if is_file(folder, file.name) and sha256.sha256(folder.read(file.name)) == file.digest {
      found.add(file.name)
    }
  }

  found
}

fn is_file(folder: io.Folder, name: Str) -> Bool { folder.stat(name)?.kind == :file }
