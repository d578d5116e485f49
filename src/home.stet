// Notices when FOLDER's name no longer leads to the folder that the follower has open. It then has
// to stop, since making the folder again could get in the way of a restore that's under way.
import file_details
import io
import tasks
import ./records { Records }

const check_interval = 250ms

pub data Lost { folder: Text }

pub Lost is Shown {
  fn text(self) -> LogLine {
    "{@folder}, or the follower's records in it, was removed, moved or replaced"
  }
}

// Cancels the work and fails if the folder is lost before that ends. `top` is `folder`, opened.
pub fn while_in_place<T: Owned, E>(
  folder: Path,
  top: io.Folder,
  own: Records,
  work: fn() -> T fails E | Lost,
) -> T {
  (done, _) = tasks.all(
    () => {
      found = work()
      tasks.cancel_siblings()
      found
    },
    () => {
      while tasks.sleep(check_interval) is :woke { check(folder, top, own) }
    },
  )

  check(folder, top, own)
  done
}

fn check(folder: Path, top: io.Folder, own: Records) {
  // Any other failure may pass, and shows nothing of where the folder is.
  is_there = is_in_place(folder, top, own) catch e { e.reason is not :invalid }
  if not is_there { fail Lost { folder: top.name } }
}

fn is_in_place(folder: Path, top: io.Folder, own: Records) -> Bool {
  file_details.metadata(folder, true) is some(named)
    and named.is_same_file(file_details.metadata_of(top))
    and own.is_in(top)
}
