test "a root's name holds its path" {
  expect path_in(each("file: src/a.c", "file:src/a.c")) == "src/a.c"
}

test "other names aren't roots" {
  expect path_in(each("file", "files: a", "open the file: a", "file::open")) is none
}

test "an ordinary relative path is safe" {
  expect is_safe_path(each("a", "src/a b.c", ".gitignore", "a..b/é"))
}

test "a path that could leave its folder, or that has a plainer spelling, isn't" {
  expect not is_safe_path(each("", "/a", "..", "a/../../b", ".. /a", "..\\a", "C:a", "a\u{0}"))
  expect not is_safe_path(each("./a", "a//b", "a/"))
}

test "a backslash, a colon or a control character is refused anywhere in a path" {
  unsafe = each("\\", ":", "\u{0}", "\n", "\u{7f}", "\u{85}")
  expect not is_safe_path(each("{unsafe}a", "a{unsafe}", "a/b{unsafe}c"))
}
