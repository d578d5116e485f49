// Brings one of the managers' folders up to date. They may keep their own files there, so the
// follower lists the names that it has used, and touches no others.
import bytes { Bytes }
import file_trees
import io
import sha256
import ./folders { Document }
import ./home { Home }
import ./records { Records }

// A file that's about to be made or removed. If the run is cut short, its name may be free, and a
// manager may take it. So a file of that name is only the follower's if it has these contents.
data Pending { name: Text, digest: [u8; 32] }

data Names { written: List<Text> = [], pending: List<Pending> = [] }

Names is Bytes { is_saved = true }

fn Names.save(self, records: Records, list: Str) { records.save(list, bytes.encode(self)) }

spec fn was_found(folder: io.Folder, name: Str) -> Bool {
  any Names.found_in(_, searched) returned owned {
    searched.name == folder.name and owned.has(name)
  }
}

spec fn was_made(name: Str) -> Bool {
  any io.Folder.save_new(_, made, _, _, _) returned _ { made == name }
}

spec fn was_read_as(file: Pending) -> Bool {
  any io.Folder.read(_, name, _) returned contents {
    name == file.name and sha256.sha256(contents) == file.digest
  }
}

// Makes `documents` the follower's only files in the folder at `path`. If this fails or is cut
// short, calling it again finishes the job.
pub fn update(home: Home, path: Str, documents: [Document]) {
  // Only a file that was found to be the follower's is replaced or removed. Any other is made by
  // `save_new`, which fails if its name is taken.
  claim before rewrite(within, document) { was_found(within, document.name) }
  claim before io.Folder.remove(within, name, _) { was_found(within, name) }
  claim never uses files except [
    files.read,
    rewrite,
    io.Folder.remove,
    io.Folder.save_new,
    io.Folder.make_folders,
    io.Folder.sync,
    io.Folder.remove_folder_if_empty,
    Names.save,
  ]

  // A name is listed as written only after its file is made, and until just before it's removed. So
  // no crash leaves it both listed and free.
  claim before Names.save(names, _, _) {
    every name in names.written {
      was_made(name) or any Names.found_in(_, _) returned owned { owned.has(name) }
    }
  }

  claim before io.Folder.remove(_, name, _) {
    last Names.save(names, _, _) returned _ and not names.written.has(name)
  }

  // If it succeeds, each document has been written.
  claim if succeeds {
    every document in documents {
      (any rewrite(_, done) returned _ { done == document })
        or any io.Folder.save_new(_, name, text, _, _) returned _ {
          name == document.name and text == document.text.bytes
        }
    }
  }

  list = records.name_for("names", path)
  listed = home.records.load<Names>(list) else Names {}
  home.folder.make_folders(path)
  folder = home.folder.subfolder(path)

  // What's found of the pending files is about to be recorded, so a power cut mustn't undo it.
  if not listed.pending.is_empty() { folder.sync() }
  owned = listed.found_in(folder)
  wanted = Set.of(documents.map(document => document.name))
  stale = owned.difference(wanted)

  var pending = stale.map(name => Pending { name, digest: sha256.sha256(folder.read(name)) })
  for document in documents {
    if owned.has(document.name) { continue }
    if folder.exists(document.name) { fail folder.error(document.name, :exists) }
    pending.push(Pending { name: document.name, digest: sha256.sha256(document.text) })
  }

  Names { written: owned.intersection(wanted).keys(), pending }.save(home.records, list)
  for at, document in documents {
    invariant every done in documents[..at] { owned.has(done.name) or was_made(done.name) }

    if owned.has(document.name) {
      rewrite(folder, document)
    } else {
      folder.save_new(document.name, document.text)
    }
  }

  for name in stale { folder.remove(name) }

  // A run that was killed may have left the right files there without syncing their names.
  folder.sync()
  if documents.is_empty() and home.folder.remove_folder_if_empty(path) {
    _ = home.folder.remove_folder_if_empty(path.cut('/').0)
  }

  if not pending.is_empty() { Names { written: wanted.keys() }.save(home.records, list) }
}

// Returns the names in the folder at `path` that `update` may write over: those of the follower's
// files, and of any that are listed and have gone.
pub fn names_in_use(home: Home, path: Str) -> List<Text> {
  listed = home.records.load<Names>(records.name_for("names", path)) else return []
  if not home.folder.exists(path) { return listed.written }
  folder = home.folder.subfolder(path)
  listed.found_in(folder).keys() + listed.written.filter(name => not folder.exists(name))
}

// A file that's right is left alone, so its time says when its report last changed.
fn rewrite(folder: io.Folder, document: Document) {
  claim before io.Folder.save(within, name, _, _, _) {
    within.name == folder.name and name == document.name
  }

  claim never uses files except [files.read, io.Folder.save]
  claim if succeeds {
    (any io.Folder.read(_, name, _) returned text {
      name == document.name and text == document.text.bytes
    }) or any io.Folder.save(_, _, text, _, _) returned _ { text == document.text.bytes }
  }

  if folder.read(document.name) != document.text.bytes { folder.save(document.name, document.text) }
}

// Returns the names of the files in the folder that are the follower's.
fn Names.found_in(self, folder: io.Folder) -> Set<Text> {
  claim if succeeds {
    every name in result {
      @written.has(name)
        or @is_draft(name)
        or any file in @pending { file.name == name and was_read_as(file) }
    }
  }

  var found = Set.of(@written.filter(name => is_file(folder, name)))
  for name in folder.list_names() {
    if @is_draft(name) and is_file(folder, name) { found.add(name) }
  }

  for file in @pending {
    if is_file(folder, file.name) and sha256.sha256(folder.read(file.name)) == file.digest {
      found.add(file.name)
    }
  }

  found
}

// Whether it's the hidden file that a save of a listed name left, when it was cut short. That would
// keep a folder that's no longer needed from being removed.
fn Names.is_draft(self, name: Str) -> Bool {
  if not file_trees.is_unfinished(name) { return false }
  @written.any(listed => is_named_for(name, listed))
    or @pending.any(file => is_named_for(name, file.name))
}

fn is_named_for(draft: Str, name: Str) -> Bool {
  draft.strip_prefix(".") is some(rest)
    and rest.strip_prefix(name) is some(end)
    and end.starts_with(".")
}

fn is_file(folder: io.Folder, name: Str) -> Bool { folder.stat(name)?.kind == :file }
