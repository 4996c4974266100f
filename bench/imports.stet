// Rechecks libraries of tiny modules that have many imports. It prints how long each took, and
// panics if a verdict is wrong or the steps are too slow.
import layered_heap { Image, Session, Update, Value }
import random { Rng }
import ./checks { export_of, recheck_in_order }
import ./timing { expect_in_time, timed }

// Module number i is named Mi, and links to these earlier ones.
type Imports = List<List<Int>>

fn numbers_in(start: Int, end: Int) -> List<Int> { List.filled_by(end - start, at => start + at) }

// Each module links to M0, and to the `width` before it.
fn band(count: Size, width: Size) -> Imports {
  List.filled_by(count, at => if at == 0 { [] } else { [0] + numbers_in(max(at - width, 1), at) })
}

// The last module links to all the others, which only link to M0.
fn roof(count: Size) -> Imports {
  List.filled_by(count, at => numbers_in(0, if at == count - 1 { at } else { min(at, 1) }))
}

// Each module links to M0, and to a random share of the modules in lower layers.
fn layers(edit rng: Rng, count: Size, layer_size: Size) -> Imports {
  List.filled_by(count, at => {
    (share, lower) = (rng.float(), numbers_in(0, min(at, 1 + at / layer_size * layer_size)))
    lower.filter(number => number == 0 or rng.chance(share))
  })
}

// M0 exports an object whose bytes are `mark`, so changing that makes every module need rechecking.
fn build(imports: Imports, mark: Str) -> List<Image> {
  var session = Session(), exports = List<Value>(), images = List<Image>()
  for at, numbers in imports {
    fields = numbers.map(number => exports[number])
    top = if at == 0 { session.allocate(0, bytes: mark) } else { session.allocate(1, fields) }
    images.push(session.seal("M{at}", Map.of_pairs([("it", top)])))
    exports.push(export_of(edit session, images[at]))
  }

  images
}

fn time_in_order(what: Str, imports: Imports, first_awaited: Size, limit: Duration) {
  (library, rebuilt) = (build(imports, "a"), build(imports, "b"))
  expect_in_time(() => {
    timed(what, () => recheck_in_order(library, rebuilt, first_awaited)).taken < limit
  })
}

// Hands in M0, and then the modules that need rechecking, in a random order. A single update that
// replaces them all looks at each import a fixed number of times, so its time stands for the size.
// Steps that do so too take under 10 times as long, and the limit leaves room for a busy machine.
fn time_in_any_order(what: Str, imports: Imports, edit rng: Rng) {
  (library, rebuilt) = (build(imports, "a"), build(imports, "b"))
  by_name = Map.of(rebuilt, image => (Text(image.name()), image))
  expect_in_time(() => {
    at_once = timed("{what}, at once", () => { _ = layered_heap.update(library, rebuilt) })
    in_steps = timed("{what}, in steps", () => hand_in_when_due(library, by_name, edit rng))
    in_steps.taken < at_once.taken * 25
  })
}

fn hand_in_when_due(library: [Image], rebuilt: Map<Text, Image>, edit rng: Rng) {
  var update = Update(library, []), due: List<Text> = ["M0"]
  while not due.is_empty() {
    next = due.swap_remove(rng.below(due.size))
    for name, verdict in update.hand_in(rebuilt[next]) {
      if verdict is :recheck(_) { due.push(name) }
    }
  }

  if not update.verdicts().is_empty() { panic("a module never came to need rechecking") }
}

fn main() {
  var rng = random.new(1)
  time_in_any_order("a band", band(2000, 500), edit rng)
  time_in_any_order("a roof", roof(50_000), edit rng)
  for layer_size in [1, 30, 750] {
    time_in_any_order("layers of {layer_size}", layers(edit rng, 1500, layer_size), edit rng)
  }

  time_in_order("5,000 with 400 imports each", band(5000, 400), 1, 5s)
  time_in_order("one with 20,000 imports", roof(20_001), 19_999, 2s)
}
