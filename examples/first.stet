// README.md's first example, which seals a module and then builds on it in another session.
import layered_heap { Image, Session, Value }

fn main() {
  // An object has a kind (0 to 255), fields and bytes. A field is an object or a small integer.
  var first = Session()
  zero = first.allocate(0, bytes: "zero")
  _ = first.allocate(0, bytes: "scratch work, which is left behind")
  image = first.seal("Numbers", Map.of_pairs([("zero", zero)]))
  saved = copy image.bytes()  // A real program would keep these in a file.

  var later = Session()
  numbers = later.attach(Image.load(saved))
  imported = later.lookup(numbers, "zero") else panic("Numbers exports zero")
  pair = later.root(later.allocate(1, [imported, Value.of_int(42)]))

  // This moves the working objects, so fetch the pair from its root afterward.
  later.collect()
  pairs = later.seal("Pairs", Map.of_pairs([("pair", later.get(pair))]))
  Console.print("{pairs.object_count()} object, with a link into {pairs.imports()[0]}")

  later.release(pair)
  later.close(numbers)
  Console.print("detached {later.collect().detached[0]}")
}
