# layered_heap
A garbage-collected heap for programs that keep reloading the same unchanging data, such as the
terms of a proof library. It **seals** what a module's exports reach into a compact, read-only
image. Later sessions **attach** that image and read it in place, point into it from new images
without copying it, and collect only their own working heap.

Add it with `stet add PATH/TO/THIS/FOLDER local/layered_heap`, and write `may use Random.below`
under its entry in your package.stet.

```stet
import local/layered_heap { Image, Session, Value }

fn main() {
  // An object has a kind (0 to 255), fields and bytes. A field is an object or a small integer.
  var first = Session()
  zero = first.allocate(0, bytes: "zero")
  _ = first.allocate(0, bytes: "scratch work, which is left behind")
  image = first.seal("Numbers", Map.of_pairs([("zero", zero)]))
  saved = copy image.bytes()  // A real program would keep these in a file.

  var later = Session()
  numbers = later.attach(Image.load(saved))
  imported = later.lookup(numbers, "zero") else panic("Numbers exports zero")
  pair = later.root(later.allocate(1, [imported, Value.of_int(42)]))

  // This moves the working objects, so fetch the pair from its root afterward.
  later.collect()
  pairs = later.seal("Pairs", Map.of_pairs([("pair", later.get(pair))]))
  Console.print("{pairs.object_count()} object, with a link into {pairs.imports()[0]}")

  later.release(pair)
  later.close(numbers)
  Console.print("detached {later.collect().detached[0]}")
}
```

demo/main.stet is a longer example, with a folder of images and a dependency that changes. Build it
with `stet build demo/main.stet -o tmp/demo`, and run `tmp/demo tmp/library`.

## The calls
| To | Call on a Session |
|-|-|
| Make, read and change objects | `allocate`, `kind`, `field_count`, `field`, `bytes`, `set_field` |
| Keep a value across collections | `root`, `get`, `set`, `release` |
| Collect | `collect`, whenever `is_collection_due` says so. Nothing else ever collects |
| Make an image | `seal`, and then save `image.bytes()`. `Image.load` takes them back |
| Use an image | `attach` or `attach_with_imports`, then `lookup`, and at last `close` |
| Check images from a stranger | `audit` |

- **References expire.** `collect` ends every `Value` that refers to a working object, so keep those
  in a `Root`. A reference into an image lasts until the image is detached. Using an expired one
  panics.
- **A Value, Root or Module belongs to its session,** and passing it to another panics. Only an
  integer or an `Image` can go from one to the next. A session can't be copied.
- **An image is detached** by the first collection at which no `Module` holds it, nothing live points
  into it, and no image that stays imports it.
- **Equal exports give the same bytes,** however they were allocated or shared, and however their
  cycles are unrolled. An imported object is equal only to itself. FORMAT.md describes the bytes.
- **`Image.load` hashes the bytes,** so damage is refused. A hash can't show who made an image, and
  reading a forged one may panic unless `audit` has passed. An `Image` can be attached to any number
  of sessions, which share its memory.
- **Limits.** An integer in a field has 31 bits. An object has under 2^27 fields and 2^28 bytes, and
  an image has under 4 GiB.

The package does no input or output. `Session()` draws one random number, only to tell itself from
other sessions. `Session.numbered(n)` takes your number instead, so it needs no grant and works in
a parallel loop. Give each session a different one.

## What's proved, and what's tested
Proved:
- `attach` succeeds exactly when each of the image's imports is attached with the digest that the
  image recorded, and no other version of the image itself is. A refusal changes nothing.
- No export, and no field of a sealed object, is ever a working object, whatever bytes the image has.
- `set_field` never changes an attached image.
- `Image.load` doesn't panic, whatever bytes it's given.

Only tested:
- Collections keep what's reachable and free the rest, images hold what was exported, and an image
  is detached exactly when nothing needs it, so its imports never go first. Random sessions are
  compared with a model that never moves or frees anything.
- Equal exports give the same bytes. Random graphs are built in scrambled ways, and their images are
  compared with those of a plain sealer. Scripts in test/ compare much larger runs with the answers
  that the package gave before it was tuned.
- Sealing records the right imports, and a change to an image's bytes is noticed.
- Attaching, collecting and linking visit no sealed object.
- `attach_with_imports` attaches all or nothing, and `audit` refuses forgeries that are unsafe to read.

Checked on every call: that a reference hasn't expired, that a reference, root or module is this
session's, that a field exists, and that an object being changed isn't sealed. Each of those
mistakes is a panic.

## Speed
Build the benchmark with `stet build bench/library.stet -o tmp/library-bench`, and run
`tmp/library-bench 1000 36`. That builds a library of 1,000 modules, with 10 million sealed objects
in 137 MB. It then checks 36 late modules, loading all the dependencies of each from their bytes.
These times are from a noisy virtual machine with four cores, and the peak memory is 314 MB.

| Job | Time in all |
|-|-|
| Load about 4 GB of images, one at a time | 2.3 s |
| Attach six modules and all that they import, in each session | 0.3 s |
| Look up a million exports | 0.15 s |
| Read a million sealed terms, and 450,000 working ones | 2.7 s |
| Allocate, with ten times as much scratch work as is kept | 0.85 s |
| Collect | 0.2 s |
| Seal | 0.9 s |
| The whole run, with the benchmark's own work | 7.9 s |

- **Load images side by side if you know which you need.** Loading is nearly all SHA-256, and an
  image of up to 256 KiB can only use one core. Calling `Image.load` inside `parallel.map` takes
  about 2 s off the run above.
- **Roots that you leave alone cost almost nothing.** A collection doesn't trace earlier survivors
  again until you change or release one of their roots, or set a field in one of them. It still
  frees all of the garbage.

bench/main.stet times a few very large modules, and takes arguments such as `10 30000`.
bench/unusual.stet times tiny sessions, large objects and roots that keep changing. slow/limits.stet
tries the largest image and objects. Each is built in the same way.
