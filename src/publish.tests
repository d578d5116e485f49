import file_details
import system { FakeDisk }

with Fs, Disk, FileInfo, FileControl = FakeDisk.new()

// Each file's text is its name.
fn show(names: [Str]) {
  update(Home.open("out"), "inn/night", names.map(name => Document { name, text: name }))
}

test "a file that's no longer wanted goes, and a manager's stays" {
  show(["a", "b"])
  io.save("out/inn/night/notes", "mine")
  show(["b", "c"])
  expect io.list_names("out/inn/night") == ["b", "c", "notes"]
  io.save("out/inn/night/a", "mine too")
  show([])
  expect io.list_names("out/inn/night") == ["a", "notes"]
}

test "a manager's file isn't written over" {
  show(["a"])
  io.save("out/inn/night/b", "mine")
  expect show(["b"]) fails io.Error { reason: :exists, .. }
  expect io.read_text("out/inn/night/b") == "mine"
}

test "a folder with nothing left in it goes" {
  show(["a"])
  show([])
  expect io.list_names("out") == [".follower"]
}

test "a file is only written if it isn't right" {
  show(["a", "b"])
  io.save("out/inn/night/b", "spoiled")
  inode = file_details.metadata("out/inn/night/a", false)?.inode
  show(["a", "b"])
  expect file_details.metadata("out/inn/night/a", false)?.inode == inode
  expect io.read_text("out/inn/night/b") == "b"
}

test "a link in place of a hotel's folder isn't followed" {
  io.make_folders("out/elsewhere")
  file_details.make_symlink("elsewhere", "out/inn")
  expect show(["a"]) fails io.Error { .. }
  expect io.list_names("out/elsewhere").is_empty()
}

test "a link or a folder in place of the follower's file is a manager's" {
  show(["a", "b"])
  for name in ["a", "b"] { io.remove("out/inn/night/{name}") }
  file_details.make_symlink("elsewhere", "out/inn/night/a")
  io.make_folders("out/inn/night/b")
  show([])
  expect io.list_names("out/inn/night") == ["a", "b"]
}

test "a file that a manager has removed is made again" {
  show(["a"])
  io.remove("out/inn/night/a")
  show(["a"])
  expect io.read_text("out/inn/night/a") == "a"
}

test "what's left of the follower's own save goes too, but no other hidden file" {
  show(["a"])
  kept: List<Text> = [".a.swp", ".notes.2b86dd4836ce7eb9.saving~"]
  for name in kept + [".a.2b86dd4836ce7eb9.saving~"] {
    _ = io.create_new("out/inn/night/{name}", none)
  }

  show([])
  expect io.list_names("out/inn/night") == kept
}
