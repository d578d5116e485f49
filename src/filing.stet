// Takes chunks from the inbox, adds their pages to each folder's record, and then rewrites those
// folders from their records. Saving the progress is what makes a batch count, and everything
// before that can safely be done again.
part refiling

import bytes { Bytes }
import file_trees
import io
import tasks
import time
import ./folders
import ./forms { Form, FormLines }
import ./home { Home }
import ./inbox { Chunk }
import ./pages { Captured, are_numbered_from }
import ./publish
import ./records { Records, name_for, path_for }
import ./rereading
import ./sheets { Cutter, Sheet }
import ./styles { Style }

// A backlog is filed in batches of about this size, to keep it out of memory.
const batch_bytes = 16 << 20

// What the command line says about how to read the printing.
pub data ReadOptions { style: Style, form_lines: FormLines? }

// - `unfinished` has the pages of the paper that's still in the printer. They're shown, since no
//   page break may ever come, and are read again when there's more.
// - `latest_folder` has the last finished page, so a report there may say that it's still printing.
// - `stale` lists the folders that don't yet show what their records hold.
// - `edition` counts the refiles. Each has its own shelves.
pub type Progress {
  next_chunk: Int = 1,
  next_serial: Int = 1,
  cutter: Cutter = Cutter.new(),
  unfinished: List<Captured> = [],
  latest_folder: Text? = none,
  stale: Set<Text> = Set(),
  edition: Int = 0,
}

Progress is Bytes { is_saved = true }

// The finished pages of one folder, in the order they were captured.
data Shelf { captured: List<Captured> }

Shelf is Bytes { is_saved = true }

fn shelves_of(edition: Int) -> Text {
  if edition == 0 { "pages" } else { "pages/{edition}" }
}

fn Shelf.save(self, records: Records, edition: Int, path: Str) {
  records.save(name_for(shelves_of(edition), path), bytes.encode(self))
}

// The folders whose shelves the latest batch added to. It didn't count if `first_serial` is still
// the progress's next.
data Batch { first_serial: Int = 1, paths: List<Text> = [] }

Batch is Bytes { is_saved = true }

pub fn Progress.resume(records: Records) -> Progress {
  progress = records.load<Progress>("progress") else Progress {}
  if not progress.cutter.is_sound() or not progress.is_numbered() {
    fail records.damaged("progress")
  }

  progress
}

fn Progress.is_numbered(self) -> Bool {
  claim result == are_numbered_from(@unfinished, @next_serial)

  for at, one in @unfinished {
    if one.serial().checked_sub(at) != @next_serial { return false }
  }

  true
}

fn Progress.save(self, records: Records) { records.save("progress", bytes.encode(self)) }

// Files all that's in the inbox. A folder that can't be written doesn't hold up the others.
pub fn Progress.catch_up(edit self, home: Home, options: ReadOptions) {
  @remove_other_editions(home.records)
  while inbox.numbers(home.records).last() is some(newest) and newest >= @next_chunk {
    @file_batch(home.records, newest, options)
  }

  @show_stale(home)
}

fn Progress.show_stale(edit self, home: Home) {
  // A folder stays stale until it has been shown.
  claim every path in old @stale { @stale.has(path) or was_shown(path) }
  claim before Progress.save(saved, _) {
    every path in old @stale { saved.stale.has(path) or was_shown(path) }
  }

  claim if succeeds { @stale.is_empty() }

  if @stale.is_empty() { return }
  var failures = List<io.Error>(), still_stale = Set<Text>()
  for path in @stale {
    @show_folder(home, path) catch io.Error(failure) {
      failures.push(failure)
      still_stale.add(path)
    }
  }

  if still_stale != @stale {
    next = Progress { ..self, stale: still_stale }
    next.save(home.records)
    self = next
  }

  if failures.first() is some(failure) { fail failure }
}

spec fn was_shown(path: Str) -> Bool {
  any Progress.show_folder(_, _, shown) returned _ { shown == path }
}

// Files some or all of the chunks up to `newest`.
fn Progress.file_batch(edit self, records: Records, newest: Int, options: ReadOptions) {
  // No chunk is removed until the progress past it has been saved.
  claim before inbox.remove_before(_, kept) {
    last Progress.save(saved, _) returned _ and kept < saved.next_chunk
  }

  // Even after a failure, the next try doesn't need a chunk that has been removed.
  claim every inbox.remove_before(_, kept) returned _ { kept < @next_chunk }
  claim every inbox.remove_before(_, kept) failed _ { kept < @next_chunk }

  // Nor is the progress saved until each page that it counts is on a shelf, and due to be shown.
  claim before Progress.save(saved, _) {
    last Progress.shelve(_, _, shelved) returned _
      and saved.is_after(old self, shelved)
      and has_all_read(shelved)
  }

  // If a power cut took back a chunk that had been filed, its number would be used again.
  records.sync("inbox")

  // This is a copy, so that a batch that fails leaves the progress as it was.
  var next = copy self, finished = List<Captured>(), size = 0
  while next.next_chunk <= newest and size < batch_bytes {
    invariant next.is_after(self, finished) and has_all_read(finished)

    chunk = inbox.load(records, next.next_chunk)
    size += chunk.addition.bytes.size

    // allow(slow-guard): it only loops over the pages that are still in the printer.
    finished.append(next.read(chunk, options))
    _ = tasks.yield_now()  // Capturing mustn't have to wait for a backlog.
  }

  @begin_batch(records, finished)
  @shelve(records, finished)
  next.save(records)
  self = next
  inbox.remove_before(records, @next_chunk - 1)
}

// Whether `finished` has one page for each serial that was used since `before`, and their folders
// are stale.
spec fn Progress.is_after(self, before: Progress, finished: [Captured]) -> Bool {
  are_numbered_from(finished, before.next_serial)
    and @next_serial == before.next_serial + finished.size
    and @stale.has_all(before.stale)
    and every one in finished { @stale.has(folders.folder_of(one)) }
}

spec fn has_all_read(finished: [Captured]) -> Bool {
  every Progress.read(_, _, _) returned found {
    every one in found { finished.has(one) }
  }
}

spec fn was_shelved(path: Str) -> Bool {
  any Shelf.save(_, _, _, saved) returned _ { saved == path }
}

// A batch that was cut short may have shelved its pages. With other options they may now go to
// other folders, so they're taken back before their serials count.
fn Progress.begin_batch(self, records: Records, finished: [Captured]) {
  // A shelf keeps the pages that count.
  claim before Shelf.save(shelf, _, edition, path) {
    edition == @edition
      and last Progress.finished_pages(_, _, from) returned earlier
      and from == path
      and shelf.captured == earlier
  }

  if finished.is_empty() { return }
  latest = records.load<Batch>("batch") else Batch {}
  if latest.first_serial == @next_serial {
    for path in latest.paths {
      Shelf { captured: @finished_pages(records, path) }.save(records, @edition, path)
    }
  }

  paths = Set.of(finished.map(one => folders.folder_of(one))).keys()
  records.save("batch", bytes.encode(Batch { first_serial: @next_serial, paths }))
}

fn Progress.shelve(self, records: Records, finished: [Captured]) {
  // A shelf keeps what it had, and gains just the pages of its own folder, once each.
  claim before Shelf.save(shelf, _, edition, path) {
    edition == @edition
      and last Progress.finished_pages(_, _, from) returned earlier
      and from == path
      and shelf.captured == earlier + finished.filter(one => folders.folder_of(one) == path)
  }

  // No page is left off its shelf.
  claim if succeeds {
    every one in finished { was_shelved(folders.folder_of(one)) }
  }

  by_folder = finished.group_by(one => folders.folder_of(one))
  for path, added in by_folder {
    Shelf { captured: @finished_pages(records, path) + added }.save(records, @edition, path)
  }
}

// Returns the pages that the chunk finishes.
fn Progress.read(edit self, chunk: Chunk, options: ReadOptions) -> List<Captured> {
  require @is_numbered()
  claim @is_after(old self, result) and @edition == old @edition
  claim are_numbered_from(@unfinished, @next_serial)

  // No page that's read from a sheet is dropped.
  claim every pages.read_sheets(_, _, _, _) returned found {
    every one in found { result.has(one) or @unfinished.has(one) }
  }

  // A page that's still in the printer is shown, and taken back if it turns out to belong
  // elsewhere.
  claim every one in old @unfinished + @unfinished { @stale.has(folders.folder_of(one)) }

  form = options.form_lines.map(lines => Form { lines, style: options.style })
  held = @cutter.in_progress(form)
  var done = List<Sheet>()

  // Bytes may have been lost in the emptying, so what follows can't be joined to the same page.
  if chunk.addition.is_restart { done.append(@cutter.tear_off(form)) }
  done.append(@cutter.feed(chunk.addition.bytes, form, options.style))

  // Paper that came out with nothing added stays as it was filed, whatever this run's options are.
  is_unchanged = done.first_items(held.size) == held
  var finished: List<Captured> = if is_unchanged { copy @unfinished } else { [] }
  unread = if is_unchanged { done[held.size..] } else { done[..] }
  finished.append(
    pages.read_sheets(unread, @next_serial + finished.size, chunk.captured_on, options.style)
  )
  @next_serial += finished.size
  unfinished =
    pages.read_sheets(@cutter.in_progress(form), @next_serial, chunk.captured_on, options.style)
  mark_folders(edit @stale, @unfinished)
  mark_folders(edit @stale, finished)
  mark_folders(edit @stale, unfinished)
  if @latest_folder is some(path) { @stale.add(path) }
  if finished.last() is some(last) { @latest_folder = folders.folder_of(last) }
  @unfinished = unfinished
  @next_chunk += 1
  finished
}

fn mark_folders(edit stale: Set<Text>, changed: [Captured]) {
  claim stale.has_all(old stale) and every one in changed { stale.has(folders.folder_of(one)) }

  for one in changed { stale.add(folders.folder_of(one)) }
}

// A record may also have pages from a batch that was cut short. Those will be read again.
fn Progress.finished_pages(self, records: Records, path: Str) -> List<Captured> {
  shelf = records.load<Shelf>(name_for(shelves_of(@edition), path)) else return []
  shelf.captured.filter(one => one.serial() < @next_serial)
}

fn Progress.show_folder(self, home: Home, path: Str) {
  claim if succeeds { publish.update returned _ }
  claim before publish.update(_, to, files) {
    to == path
      and last Progress.finished_pages(_, _, from) returned shelved
      and from == path
      and any folders.documents(given, _) returned made {
        made == files
          and given == shelved + @unfinished.filter(one => folders.folder_of(one) == path)
      }
  }

  captured =
    @finished_pages(home.records, path) + @unfinished.filter(one => folders.folder_of(one) == path)
  newest = @next_serial + @unfinished.size - 1
  publish.update(home, path, folders.documents(captured, newest))
}
