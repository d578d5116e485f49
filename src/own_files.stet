// Tells the follower's own files from any others in the managers' folder, so that it never reads
// one as printing, and never writes over the print file.
import file_details
import io
import ./publish
import ./records { Records }

// `top` is `folder`, opened. The file needn't exist.
pub fn has(file: Path, folder: Path, top: io.Folder, own: Records) -> Bool {
  // A print file that can't be reached is for the capturing to report, and to try again.
  (is_inside, found) = (io.is_within(file, folder), file_details.metadata(file, true)) catch _ {
    return false
  }

  if is_inside and has_name(file, folder, top, own) { return true }

  // A hard link is the same file by another name.
  linked = found else return false
  if linked.links == 1 { return false }
  top.walk("", _ => true, (_, _) => {}).any(entry => {
    file_details.metadata_in(top, entry.name) is some(other)
      and other.is_same_file(linked)
      and folder.inside(entry.name) is some(path)
      and has_name(path, folder, top, own)
  })
}

fn has_name(file: Path, folder: Path, top: io.Folder, own: Records) -> Bool {
  if leads_into(file, folder, top, records.folder_name) { return true }
  used = own.list_names("names").map(name => records.path_for(name))
  path = used.first_where(each => leads_into(file, folder, top, each)) else return false
  publish.names_in_use(top, own, path).any(name => leads_into(file, folder, top, "{path}/{name}"))
}

// Whether `file` leads to the name `below` in the folder, or to something inside that.
fn leads_into(file: Path, folder: Path, top: io.Folder, below: Str) -> Bool {
  place = folder.inside(below) else return false

  // A manager may have moved or closed an old folder, and the follower follows no link.
  found = top.stat(below) catch io.Error { reason: :link | :not_folder | :denied, .. } {
    return false
  }

  found?.kind != :link and io.is_within(file, place)
}
