test "comments and blank lines are skipped, and any editor's line ends will do" {
  end = each("\n", "\r\n")
  lines = ["# Ours", "", " \t", "  # page", "NIGHT\tHotel   Date ", "page PG", "Page pg"]
  expect parse(each("", "\u{feff}") + lines.join(end) + each("", end.bytes)) == [
    Rule { keyword: :night, words: "Hotel Date" },
    Rule { keyword: :page, words: "PG" },
    Rule { keyword: :page, words: "pg" },
  ]
  expect parse("").is_empty()
}

test "a headings file's bad line is refused, with its number" {
  expect parse("page PG\n{each("color RED", "pages PG", "pag")}") fails BadLine {
    number: 2,
    problem: :unknown_keyword,
  }

  expect parse("page PG\n\nnight \r\n") fails BadLine { number: 3, problem: :no_words }
  expect parse(concat(["# ", [0xe9], "\npage ", [0xe9]])) fails BadLine {
    number: 2,
    problem: :not_utf8,
  }
}

test "the same words under two keywords are refused, however they're written" {
  expect parse("page N° É\n#\nprinted {each("n° é", "N°   É:")}") fails BadLine {
    number: 3,
    problem: :other_keyword(1),
  }

  expect parse("page PG\nprinted PG TIME\nnight PAGE").size == 3
}

test "only ASCII's spaces separate words" {
  words = each("\u{feff}", "\u{a0}")
  expect parse("page {words}") == [Rule { keyword: :page, words }]
}

test "any headings file is read or refused" (contents: List<u8>) {
  _ = parse(contents) catch bad {
    expect 1 <= bad.number <= contents.count(byte => byte == '\n') + 1
    return
  }
}
