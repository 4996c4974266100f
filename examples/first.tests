import system { FakeStdout }

const readme: [u8] = embed "../README.md"

test "the example prints what README.md shows" {
  var stdout = FakeStdout.new()
  with Console = edit stdout { expect main() == 0 }
  expect stdout.out.utf8_lossy() == "1 object, with a link into Numbers\ndetached Numbers\n"
  expect readme.contains(concat(["```text\n", stdout.out, "```\n"]))
}
