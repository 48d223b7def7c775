import system { FakeDisk }

with Fs, Disk, FileInfo, FileControl = FakeDisk.new()

fn make_tree() {
  for path in ["a", "d/a", "d/e/a", "/top/a"] { Fs.files[path] = [] }
  file_details.make_symlink("a", "near")
  file_details.make_symlink("near", "far")
  file_details.make_symlink("d/e", "deep")
  file_details.make_symlink("../far", "d/up")
  file_details.make_symlink("/here/deep", "/top/in")
  file_details.make_symlink("circle", "circle")
}

fn stamp_at(path: Str) -> Stamp {
  stamps.of(file_details.metadata(system.any_path(path), follow: false) else panic("it was made"))
}

test "a route has every link that's followed" {
  (path, links): (Str, List<Text>) = each(
    ("d/e/a", []),
    ("near", ["near"]),
    ("far", ["far", "near"]),
    (".//deep/./a", ["deep"]),
    ("deep/../up", ["deep", "d/up", "far", "near"]),
    ("../top/in/a", ["/top/in", "deep"]),
    ("/../top/in/../../near", ["/top/in", "deep", "near"]),
    ("deep/missing/near", ["deep"]),
    ("a/near", []),
  )
  make_tree()
  expect of(path).links == links.map(link => stamp_at(link))
}

test "a route has every folder that's entered, named with no link" {
  (path, folders): (Str, List<Text>) = each(
    ("a", []),
    ("d/e/../a", ["./d", "./d/e"]),
    ("deep/a", ["./d", "./d/e"]),
    ("../top/a", ["/here", "/top"]),
    ("/top/in/a", ["/top", "/here", "/here/d", "/here/d/e"]),
  )
  make_tree()
  expect of(path).folders == folders
}

test "a route has the path as it stands at each link, and at the file" {
  (path, spellings): (Str, List<Text>) = each(
    ("d/e/../a", ["./d/a"]),
    ("far", ["./far", "./near", "./a"]),
    ("/top/in/.//a", ["/top/in/a", "/here/deep/a", "/here/d/e/a"]),
  )
  make_tree()
  expect of(path).spellings == spellings
}

test "a route ends where the path leads, even if nothing is there" {
  (path, end) = each(
    ("far", "./a"),
    ("deep", "./d/e"),
    ("deep/gone//a", "./d/e/gone/a"),
    ("/top/in/../gone", "/here/d/gone"),
  )
  make_tree()
  expect of(path).end == end
}

expect in_project("./d/a", "/here") == "d/a" and in_project("/here/d/a", "/here") == "d/a"
expect in_project("/hereby/a", "/here") is none and in_project("/d/a", "/") == "d/a"

test "a circle of links comes to an end" {
  make_tree()
  expect of("circle").links.size == 41
}
