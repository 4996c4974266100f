// Edits one source of a random library, and runs README.md's loop on it.
import layered_heap { Image, Module, Session, Small, Value }
import random { Rng }
import ../examples/checker { Checker }
import ../examples/recheck { Shelf, recheck_library }
import ./helpers { are_same }

type Expression =
  | int(Small)
  | atom(Text)
  | imported(module: Text, name: Text)
  | pair(Expression, Expression)
  // These three read a term, and leave no link to it.
  | first_field(Expression)
  | bytes_of(Expression)
  | are_equal(Expression, Expression)

// A source needn't use all of its imports.
data Source { imports: List<Text>, exports: Map<Text, Expression> }

// Each comes after its imports.
type Sources = Map<Text, Source>

const export_names: List<Text> = ["a", "b", "c"]

fn pick(edit rng: Rng, names: [Text]) -> Text { names[rng.below(names.size)] }

// allow(may-not-terminate): the depth goes down to 0.
fn random_expression(edit rng: Rng, imports: [Text], depth: Size = 2) -> Expression {
  if depth == 0 or rng.chance(0.4) {
    if not imports.is_empty() and rng.chance(0.6) {
      return :imported(pick(edit rng, imports), pick(edit rng, export_names))
    }

    return if rng.chance(0.3) { :int(Small(rng.below(2))) } else { :atom("{rng.below(2)}") }
  }

  left = random_expression(edit rng, imports, depth - 1)
  right = random_expression(edit rng, imports, depth - 1)
  match rng.below(6) {
    0 => :first_field(left)
    1 => :bytes_of(left)
    2 => :are_equal(left, right)
    else => :pair(left, right)
  }
}

fn random_sources(edit rng: Rng) -> Sources {
  var names: List<Text> = ["", "A", "AB", "B", "C", "a", "é"], sources = Sources()
  rng.shuffle(edit names)
  for at, name in names {
    imports = names[..at].filter(_ => rng.chance(0.5))
    exports = Map.of(export_names, export => (export, random_expression(edit rng, imports)))
    sources[name] = Source { imports, exports }
  }

  sources
}

fn imports_of(sources: Sources) -> Map<Text, List<Text>> {
  Map.of_pairs(sources.map((name, source) => (name, source.imports)))
}

// Changes or adds an export in one of the lower modules, and returns that module's name.
fn edit_one(edit rng: Rng, edit sources: Sources) -> Text {
  name = pick(edit rng, sources.keys()[..3])
  export = pick(edit rng, export_names + ["added"])
  sources[name].exports[export] = random_expression(edit rng, sources[name].imports)
  name
}

// A careful checker is README.md's. A plain one goes straight to its session.
type Style = plain | careful

type Run { style: Style, checker: Checker, modules: Map<Text, Module> = Map() }

fn Run.find(edit self, module: Str, name: Str) -> Value? {
  match @style {
    :plain => @checker.session.lookup(@modules[module], name)
    :careful => @checker.find(@modules[module], name)
  }
}

fn Run.evaluate(edit self, expression: Expression) -> Value {
  match expression {
    :int(n) => Value.of_int(n)
    :atom(text) => @checker.session.allocate(0, bytes: text)
    :imported(module, name) => @find(module, name) else panic("it's exported")
    :pair(left, right) => {
      fields = [@evaluate(left), @evaluate(right)]
      @checker.session.allocate(1, fields)
    }
    :first_field(inner) => {
      value = @evaluate(inner)
      is_pair = value.to_int() is none and @checker.session.kind(value) == 1
      if is_pair { @checker.session.field(value, 0) } else { value }
    }
    :bytes_of(inner) => {
      value = @evaluate(inner)
      if value.to_int() is not none { return value }
      @checker.session.allocate(0, bytes: copy @checker.session.bytes(value))
    }
    :are_equal(left, right) => Value.of_int(if @evaluate(left) == @evaluate(right) { 1 } else { 0 })
  }
}

fn check(name: Str, source: Source, shelf: Shelf, style: Style) -> Image {
  var run = Run { style, checker: Checker { session: Session() } }
  for module in source.imports {
    run.modules[module] =
      run.checker.session.attach_with_imports(shelf[module], it => shelf.get(it))
  }

  exports = source.exports.map((export, expression) => (export, run.evaluate(expression)))
  match style {
    :plain => run.checker.session.seal(name, Map.of_pairs(exports))
    :careful => run.checker.seal(name, exports)
  }
}

fn built(sources: Sources, style: Style) -> Shelf {
  var shelf = Shelf()
  for name, source in sources { shelf[name] = check(name, source, shelf, style) }
  shelf
}

test "the loop gets through any library, and each check sees its imports' final versions" (
  seed: u64,
) {
  var rng = random.new(seed)
  for _ in 0..10 {
    var sources = random_sources(edit rng), shelf = built(sources, :plain)
    var seen = Map<Text, Shelf>()
    edited_name = edit_one(edit rng, edit sources)
    edited = check(edited_name, sources[edited_name], shelf, :plain)
    recheck_library(edit shelf, edited, imports_of(sources), (name, current) => {
      expect not seen.has(name)
      seen[name] = current
      check(name, sources[name], current, :plain)
    })

    expect shelf[edited_name].bytes() == edited.bytes()
    expect layered_heap.update(shelf.values(), []).keys() == sources.keys().sorted()
    for name, current in seen {
      expect sources[name].imports.all(module => current[module].bytes() == shelf[module].bytes())
    }
  }
}

// Makes a series of edits, and compares the library with a rebuilt one after each. It counts what
// became of the other modules in `counts`.
fn edit_and_compare(edit rng: Rng, edit counts: Map<Text, Int>) {
  var sources = random_sources(edit rng), shelf = built(sources, :careful)
  for _ in 0..10 {
    edited_name = edit_one(edit rng, edit sources)
    edited = check(edited_name, sources[edited_name], shelf, :careful)
    before = copy shelf
    var checked = Set<Text>()
    recheck_library(edit shelf, edited, imports_of(sources), (name, current) => {
      checked.add(name)
      check(name, sources[name], current, :careful)
    })

    expect are_same(shelf, built(sources, :careful))
    for name, image in before {
      if name == edited_name { continue }
      kept = if image.digest() == shelf[name].digest() { "unchanged" } else { "relinked" }
      counts.increment(if checked.has(name) { "rechecked" } else { kept })
    }
  }
}

test "with README.md's checker, the loop ends with the bytes of a full rebuild" (seed: u64) {
  var rng = random.new(seed), counts = Map<Text, Int>()
  edit_and_compare(edit rng, edit counts)
}

test "the random edits leave modules unchanged, relinked and rechecked often" {
  var rng = random.new(1), counts = Map<Text, Int>()
  for _ in 0..50 { edit_and_compare(edit rng, edit counts) }
  expect counts.size == 3 and counts.all((_, count) => count >= 200)
}
