// Files every page again. The result goes on a new edition of the shelves, beside the one in use,
// so saving the progress is what makes all of it count at once.
part of filing

pub data Tally { in_reports: Int, in_leftovers: Int }

// Also files all that's in the inbox, since that may have the rest of a page that's being refiled.
// The folders are left stale.
pub fn Progress.refile(edit self, records: Records, options: ReadOptions) -> Tally {
  // The shelves that are in use aren't written to.
  claim before Shelf.save(_, _, edition, _) { edition != old @edition }

  // The new ones don't count until they have one page for each serial, in a folder that's due to be
  // shown, and so are all the old folders.
  claim before Progress.save(saved, _) {
    saved == old self
      or (last Progress.shelve(shelving, _, shelved) returned _
        and shelving.edition == saved.edition
        and saved.has_just(shelved)
        and has_all_read(shelved)
        and last Progress.shelved_paths(_, _) returned paths
        and every path in paths { saved.stale.has(path) })
  }

  claim before inbox.remove_before(_, kept) {
    last Progress.save(saved, _) returned _ and kept < saved.next_chunk
  }

  @remove_other_editions(records)
  records.sync("inbox")
  paths = @shelved_paths(records)
  today = time.date(Clock.now())
  var filed = @all_finished(records, paths) + @unfinished
  rereading.drop_false_breaks(edit filed, today, options.style)
  shelved = filed.size - @unfinished.size
  var finished = rereading.read_again(filed[..shelved], 1, today, options.style)
  var next = Progress {
    ..self,
    edition: @edition + 1,
    next_serial: finished.size + 1,
    unfinished: rereading.read_again(filed[shelved..], finished.size + 1, today, options.style),
    latest_folder: finished.last().map(last => folders.folder_of(last)),
  }

  next.stale.extend(paths)
  mark_folders(edit next.stale, @unfinished)
  mark_folders(edit next.stale, finished)
  mark_folders(edit next.stale, next.unfinished)
  newest = inbox.numbers(records).last() else 0
  while next.next_chunk <= newest {
    invariant next.has_just(finished) and has_all_read(finished) and next.edition == @edition + 1
    invariant every path in paths { next.stale.has(path) }

    finished.append(next.read(inbox.load(records, next.next_chunk), options))
  }

  records.make_part(shelves_of(next.edition))
  next.shelve(records, finished)
  next.save(records)
  self = next
  inbox.remove_before(records, @next_chunk - 1)

  in_reports = finished.count(one => one is :page(_)) + @unfinished.count(one => one is :page(_))
  Tally { in_reports, in_leftovers: finished.size + @unfinished.size - in_reports }
}

spec fn Progress.has_just(self, finished: [Captured]) -> Bool {
  are_numbered_from(finished, 1)
    and @next_serial == 1 + finished.size
    and every one in finished { @stale.has(folders.folder_of(one)) }
}

// A save that was cut short may have left its draft among the shelves.
fn Progress.shelved_paths(self, records: Records) -> List<Text> {
  names =
    records.list_names(shelves_of(@edition)).filter(name => not file_trees.is_unfinished(name))
  names.map(name => path_for(name))
}

// Returns the pages on those shelves, in the order they were captured.
fn Progress.all_finished(self, records: Records, paths: [Text]) -> List<Captured> {
  var filed = List<Captured>()
  for path in paths { filed.append(@finished_pages(records, path)) }
  filed.sort_by_int(one => one.serial())

  // An older version that was cut short may have left a page on a second shelf.
  filed.dedup_by(one => (one.serial(), one.text()))
  filed
}

// Removes the shelves that a refile has replaced, or that it didn't finish.
fn Progress.remove_other_editions(self, records: Records) {
  claim before Records.remove_tree(_, _) {
    last Progress.save(saved, _) returned _ and saved == self
  }

  others = records.list_names("pages").filter(name => (name.to_int() else 0) != @edition)
  if others.is_empty() { return }

  // The run that saved this progress may have stopped before that was durable.
  @save(records)
  for name in others { records.remove_tree("pages/{name}") }
  records.sync("pages")
}
