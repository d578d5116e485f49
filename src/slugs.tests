// An underscore could make two folders share their records.
test "no name gives a slug with an underscore, a slash or a dot" (name: Text) {
  expect slug(name + each("", "_", "/", ".")).find_in(ascii_set("_/.")) is none
}
