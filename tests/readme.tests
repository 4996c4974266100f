const readme: [u8] = embed "../README.md"
const first: [u8] = embed "../examples/first.stet"
const recheck: [u8] = embed "../examples/recheck.stet"
const checker: [u8] = embed "../examples/checker.stet"

fn is_in_readme(example: [u8]) -> Bool {
  code = example.cut_bytes("import layered_heap").1 else return false
  readme.contains(concat(["```stet\nimport local/layered_heap", code, "```\n"]))
}

test "README.md shows the very code that's tested" {
  expect is_in_readme(first)
  expect is_in_readme(recheck)
  expect is_in_readme(checker)
}
