import system { FakeDisk, FakeEnv, FakeLog, FakeStdout }

with Fs, Disk, FileInfo, FileControl = FakeDisk.new()

test "the demo's sessions share their images, until one changes" {
  var stdout = FakeStdout.new()
  env = FakeEnv { arguments: ["library"] }
  code = with Console = edit stdout, Log = FakeLog.new(), Env = take env { main() }
  expect code == 0
  expect stdout.out.utf8_lossy().lines() == [
    "sealed Numbers: 3 objects, 119 bytes",
    "sealed Sums: 5 objects, 201 bytes",
    "attached Numbers and Sums: (= (+ (succ zero) (succ zero)) (succ (succ zero)))",
    "kept 2 objects, and detached Sums",
    "the goal is still (odd (succ zero))",
    "sealed Numbers: 5 objects, 156 bytes",
    "Sums is relinked, and needs no checking",
    "sealed Sums: 5 objects, 201 bytes",
    "attached Numbers and Sums: (= (+ (succ zero) (succ zero)) (succ (succ zero)))",
    "kept 2 objects, and detached Sums",
    "the goal is still (odd (succ zero))",
    "sealed Numbers: 3 objects, 123 bytes",
    "Sums needs rechecking against Numbers",
    "refused: Sums was sealed against another version of Numbers",
  ]
}

test "the demo leaves a library that can be updated" {
  env = FakeEnv { arguments: ["library"] }
  _ = with Console = FakeStdout.new(), Log = FakeLog.new(), Env = take env { main() }
  library = io.list_names("library").map(name => Image.load(io.read("library/{name}")))
  expect layered_heap.update(library, []).keys() == ["Numbers", "Sums"]
}
