// Keeps capturing and filing until it's canceled or its folder is lost. The two are separate tasks
// that share only the inbox, so that slow or failing filing never delays a capture.
import io
import tasks
import unix { Watch, Watcher }
import ./filing { ReadOptions, Progress, Tally }
import ./home { Home }
import ./inbox { Capturer }
import ./records { Records }

// inotify says nothing of a file that doesn't exist yet, or that another machine writes to.
const poll_interval = 250ms
const filing_interval = 1s

// How long the last capture and filing may take, after a signal.
pub const last_round = 10s

pub fn run(print_file: Path, home: Home, options: ReadOptions) {
  var capturer = Capturer.resume(home.records, print_file)
  _ = home.while_in_place(
    () => tasks.all(
      () => keep_capturing(edit capturer, print_file, home.records),
      () => keep_filing(home, options),
    )
  )

  tasks.uncanceled(last_round, () => {
    _ = home.while_in_place(() => finish(edit capturer, home, options, refiles: false))
  })
}

// Captures and files what's there now. If it `refiles` the older pages too, it counts them all.
pub fn run_once(print_file: Path, home: Home, options: ReadOptions, refiles: Bool) -> Tally? {
  var capturer = Capturer.resume(home.records, print_file)
  home.while_in_place(() => finish(edit capturer, home, options, refiles))
}

// What was captured earlier is filed even if the print file can't be read now.
fn finish(edit capturer: Capturer, home: Home, options: ReadOptions, refiles: Bool) -> Tally? {
  var failure: io.Error? = none
  capturer.catch_up(home.records) catch e { failure = e }
  var progress = Progress.resume(home.records)
  tally = if refiles { some(progress.refile(home.records, options)) } else { none }
  progress.catch_up(home, options)
  if failure is some(e) { fail e }
  tally
}

fn keep_capturing(edit capturer: Capturer, print_file: Path, records: Records) {
  var alarm = Alarm.new(), trouble = Trouble { job: "capturing" }
  while not tasks.is_canceled() {
    // The watch is set before the read, so that nothing can be printed unseen between the two.
    alarm.watch(print_file)
    trouble.attempt(() => capturer.catch_up(records))
    alarm.wait()
  }
}

fn keep_filing(home: Home, options: ReadOptions) {
  var progress = Progress.resume(home.records), trouble = Trouble { job: "filing" }
  while tasks.sleep(filing_interval) is :woke {
    trouble.attempt(() => progress.catch_up(home, options))
  }
}

// Logs a failure when it begins and when it ends, and not at every try.
type Trouble { job: Literal, logged: Text? = none }

fn Trouble.attempt<E: Shown>(edit self, work: fn() fails E) {
  work() catch e {
    if not tasks.is_canceled() and @logged != "{e}" {
      Log.line("{@job} failed, and will be tried again: {e}")
      @logged = "{e}"
    }

    return
  }

  if @logged.take() is not none { Log.line("{@job} works again") }
}

// Wakes the capturing as soon as the print file changes. Without inotify, it only polls.
type Alarm { watcher: Watcher?, watch_id: Int? = none }

fn Alarm.new() -> Alarm {
  match Watch.open() {
    :ok(watcher) => Alarm { watcher }
    :failed(reason) => {
      Log.line("can't watch the print file, so it's checked every {poll_interval}: {reason}")
      Alarm { watcher: none }
    }
  }
}

// Moves the watch to whichever file has the name now.
fn Alarm.watch(edit self, path: Path) {
  watcher = @watcher else return
  :ok(id) = Watch.add(watcher, path) else return

  // This fails if the old file has gone, and its watch with it.
  if @watch_id is some(before) and before != id { _ = Watch.remove(watcher, before) }
  @watch_id = id
}

fn Alarm.wait(self) {
  tasks.limit_waits(poll_interval, () => {
    if not (@watcher is some(watcher) and Watch.read(watcher) is :ok(_)) {
      _ = tasks.sleep(forever)
    }
  })
}
