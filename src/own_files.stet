// Tells the follower's own files from any others in the managers' folder, so that it never reads
// one as printing, and never writes over the print file.
import file_details
import io
import ./home { Home }
import ./publish
import ./records

// The file needn't exist.
pub fn has(file: Path, home: Home) -> Bool {
  // A print file that can't be reached is for the capturing to report, and to try again.
  (is_inside, found) = (io.is_within(file, home.path), file_details.metadata(file, true)) catch _ {
    return false
  }

  if is_inside and has_name(file, home) { return true }

  // A hard link is the same file by another name.
  linked = found else return false
  if linked.links == 1 { return false }
  home.folder.walk("", _ => true, (_, _) => {}).any(entry => {
    file_details.metadata_in(home.folder, entry.name) is some(other)
      and other.is_same_file(linked)
      and home.path.inside(entry.name) is some(path)
      and has_name(path, home)
  })
}

fn has_name(file: Path, home: Home) -> Bool {
  if leads_into(file, home, records.folder_name) { return true }
  used = home.records.list_names("names").map(name => records.path_for(name))
  path = used.first_where(each => leads_into(file, home, each)) else return false
  publish.names_in_use(home, path).any(name => leads_into(file, home, "{path}/{name}"))
}

// Whether `file` leads to the name `below` in the folder, or to something inside that.
fn leads_into(file: Path, home: Home, below: Str) -> Bool {
  place = home.path.inside(below) else return false

  // A manager may have moved or closed an old folder, and the follower follows no link.
  found = home.folder.stat(below) catch io.Error { reason: :link | :not_folder | :denied, .. } {
    return false
  }

  found?.kind != :link and io.is_within(file, place)
}
