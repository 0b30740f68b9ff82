test "cleaning a path never makes it name another file" {
  expect clean_path("./src//./a.c") == "src/a.c"
  expect clean_path("out/") == "out"
  expect clean_path("link/../a.c") == "link/../a.c"
  expect clean_path("./../a.c") == "../a.c"
  expect clean_path("/../a.c/..") == "/../a.c/.."
  expect clean_path("/usr//include/stdio.h") == "/usr/include/stdio.h"
  expect clean_path(".hidden/...") == ".hidden/..."
  expect clean_path(`Src\É.c`) == `Src\É.c`
  expect clean_path("/") == "/"
  expect clean_path(each("", ".", "./")) == "."
}

test "a clean path stays as it is" (path: Str) {
  expect clean_path(clean_path(path)) == clean_path(path)
}
