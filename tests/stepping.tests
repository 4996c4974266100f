import layered_heap { Image, Update, Value }
import ./helpers { Author, summary }

fn atom_module(module: Str, name: Str, text: Str) -> Image {
  var author = Author()
  atom = author.atom(text)
  author.seal(module, [(name, atom)])
}

fn nat(zero: Str) -> Image {
  var author = Author()
  (head, argument) = (author.atom("succ"), author.atom(zero))
  one = author.pair(head, argument)
  author.seal("Nat", [("one", one)])
}

// Seals a module that exports the pair of an import's export and a number. That import is the last
// of `below`.
fn numbered(module: Str, name: Str, below: [Image], used: Str, n: layered_heap.Small) -> Image {
  var author = Author(below)
  pair = author.pair(author.find(below[below.size - 1].name(), used), Value.of_int(n))
  author.seal(module, [(name, pair)])
}

fn sums(base: Image, plus: Str) -> Image {
  var author = Author([base])
  two = author.pair(author.find("Nat", "one"), Value.of_int(2))
  operator = author.atom(plus)
  author.seal("Sums", [("two", two), ("plus", operator)])
}

fn both(below: [Image]) -> Image {
  var author = Author(below)
  pair = author.pair(author.find("Odd", "three"), author.find("Sums", "plus"))
  author.seal("Both", [("pair", pair)])
}

// Seals a module whose one export is that of an import, which is the last of `below`.
fn alias(module: Str, name: Str, below: [Image], used: Str) -> Image {
  author = Author(below)
  author.seal(module, [(name, author.find(below[below.size - 1].name(), used))])
}

// Returns the whole library, sealed from the bottom up. Each module comes after its imports.
fn built(zero: Str, plus: Str = "+") -> Map<Text, Image> {
  base = nat(zero)
  (middle, odd) = (sums(base, plus), numbered("Odd", "three", [base], "one", 3))
  side = numbered("Side", "op", [base, middle], "plus", 0)
  far = alias("Far", "f", [base, middle, side], "op")
  images = [base, middle, odd, both([base, middle, odd]), side, far, atom_module("Words", "a", "a")]
  Map.of(images, image => (Text(image.name()), image))
}

fn original() -> Map<Text, Image> { built("zero") }

fn rebuilt() -> Map<Text, Image> { built("0") }

fn opened() -> Update { Update(original().values(), [rebuilt()["Nat"]]) }

const on_opening = "Both waiting (Odd Sums), Far waiting (Side), Odd recheck (Nat), "
  + "Side waiting (Sums), Sums recheck (Nat), Words unchanged"

test "opening gives an update's verdicts" {
  expect summary(opened().verdicts()) == on_opening
  expect Update([], []).verdicts().is_empty()
}

test "opening is refused as an update is" {
  (library, base) = (original().values(), rebuilt()["Nat"])
  expect Update(library, [base, base]) fails :named_twice("Nat")
  expect Update(library[1..2], []) fails :broken_import("Nat", "Sums")
  expect Update(library, [base, original()["Sums"]]) fails :not_current("Nat", "Sums")
}
