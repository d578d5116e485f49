// FOLDER, while the follower has it open.
import file_details
import io
import tasks
import ./records { Records }

const check_interval = 250ms

// `path` is the name that the user gave. `folder` is what that led to at the start, where the
// managers' files go, and `records` are the follower's own files inside it.
pub type Home {
  pub readonly path: Path,
  pub readonly folder: io.Folder,
  pub readonly records: Records,
}

// Makes the folder if this is the first run. Take the records' lock before you use it.
pub fn Home.open(path: Path) -> Home {
  folder = io.Folder.open_or_create(path)
  opened = records.open(folder)
  Home { path, folder, records: opened }
}

pub data Lost { folder: Text }

pub Lost is Shown {
  fn text(self) -> LogLine {
    "{@folder}, or the follower's records in it, was removed, moved or replaced"
  }
}

// Cancels the work and fails if the path stops leading to the open folder before the work ends.
// Making the folder again could get in the way of a restore that's under way.
pub fn Home.while_in_place<T: Owned, E>(self, work: fn() -> T fails E | Lost) -> T {
  (done, _) = tasks.all(
    () => {
      found = work()
      tasks.cancel_siblings()
      found
    },
    () => {
      while tasks.sleep(check_interval) is :woke { @check() }
    },
  )

  @check()
  done
}

fn Home.check(self) {
  // Any other failure may pass, and shows nothing of where the folder is.
  is_there = @is_in_place() catch e { e.reason is not :invalid }
  if not is_there { fail Lost { folder: @folder.name } }
}

fn Home.is_in_place(self) -> Bool {
  file_details.metadata(@path, true) is some(named)
    and named.is_same_file(file_details.metadata_of(@folder))
    and @records.is_in(@folder)
}
