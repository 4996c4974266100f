import system { FakeDisk, FakeEnv, FakeLog, FakeStdout }

with Fs, Disk, FileInfo, FileControl = FakeDisk.new()

test "the demo's sessions share their images, until one changes" {
  var stdout = FakeStdout.new()
  env = FakeEnv { arguments: ["library"] }
  code = with Console = edit stdout, Log = FakeLog.new(), Env = take env { main() }
  expect code == 0
  expect stdout.out.utf8_lossy().lines() == [
    "sealed Numbers: 3 objects, 119 bytes",
    "sealed Sums: 5 objects, 201 bytes",
    "attached Numbers and Sums: (= (+ (succ zero) (succ zero)) (succ (succ zero)))",
    "kept 2 objects, and detached Sums",
    "the goal is still (odd (succ zero))",
    "Sums is relinked, and needs no checking",
    "sealed Numbers: 5 objects, 156 bytes",
    "sealed Sums: 5 objects, 201 bytes",
    "attached Numbers and Sums: (= (+ (succ zero) (succ zero)) (succ (succ zero)))",
    "kept 2 objects, and detached Sums",
    "the goal is still (odd (succ zero))",
    "Sums needs rechecking against Numbers",
    "the folder keeps its old images",
    "refused: Sums was sealed against another version of Numbers",
  ]
}

fn run_demo() {
  env = FakeEnv { arguments: ["library"] }
  _ = with Console = FakeStdout.new(), Log = FakeLog.new(), Env = take env { main() }
}

fn saved_library() -> List<Image> {
  io.list_names("library").sorted().map(name => Image.load(io.read("library/{name}")))
}

test "the demo leaves a library that can be updated" {
  run_demo()
  expect layered_heap.update(saved_library(), []).keys() == ["Numbers", "Sums"]
}

data Edit { keeps_zero: Bool, has_lemma: Bool }

test "each edit brings the whole folder up to date, or leaves it as it was" (edits: [Edit; 4]) {
  run_demo()
  for change in edits {
    before = saved_library().map(image => image.digest())
    numbers = numbers_image(if change.keeps_zero { "zero" } else { "nought" }, change.has_lemma)
    with Console = FakeStdout.new() { update_numbers("library", numbers) }
    after = saved_library().map(image => image.digest())
    expect if change.keeps_zero { after.has(numbers.digest()) } else { after == before }
    expect layered_heap.update(saved_library(), []).keys() == ["Numbers", "Sums"]
  }
}
