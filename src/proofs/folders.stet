// Lemmas for the rules about what a folder's files say.
part of folders

// This function and the next read the numbers back from a name such as 01-arrivals.rev2.txt.
spec fn position_in(name: [u8]) -> Int { parsed_int(name.cut('-').0) else 0 }

spec fn revision_in(name: [u8]) -> Int {
  v = name.find_last_where(byte => byte == 'v') else return 0
  parsed_int(name[v + 1..].cut('.').0) else 0
}

proof fn name_reads_back(position: Int, title: [u8], revision: Int, ending: [u8]) {
  claim if 0 < position <= Int.max_value()
      and 0 < revision <= Int.max_value()
      and not ending.has('v') {
    position_in(spelled(position, title, revision, ending)) == position
      and revision_in(spelled(position, title, revision, ending)) == revision
  }

  if 0 < position <= Int.max_value() and 0 < revision <= Int.max_value() and not ending.has('v') {
    name = spelled(position, title, revision, ending)
    prove name.cut('-').0 == zero_padded(position, 2)
  }
}

spec fn spelled(position: Int, title: [u8], revision: Int, ending: [u8]) -> [u8] {
  zero_padded(position, 2) + "-" + title + ".rev" + decimal(revision) + "." + ending
}
