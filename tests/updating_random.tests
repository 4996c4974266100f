// Compares updates of random libraries, and random steps, with the model in updating_model.tests.
import layered_heap { Image, Session, Update, update }
import random { Rng }
import ./helpers { shuffled }
import ./updating_generators { mixed_up, next_version, random_name, random_update }
import ./updating_model { Model, are_matching, carried_source, describe, lines_of }

test "an update gives the model's verdicts and images" (seed: u64) {
  var rng = random.new(seed)
  for _ in 0..10 {
    model = random_update(edit rng)
    library = shuffled(edit rng, model.before.images.values())
    verdicts = update(library, shuffled(edit rng, model.new_versions))
    expect verdicts.keys() == model.verdicts.keys().sorted()
    for name, verdict in verdicts {
      expect describe(verdict) == describe(model.verdicts[name])

      // `after` has attached these very bytes, along with all the other current versions.
      if verdict is :relinked(image) {
        expect image.export_names() == model.before.images[name].export_names()
        expect model.before.exports[name].all((export, value) => {
          are_matching(model.before, value, model.after, model.after.exports[name][export])
        })
      }
    }
  }
}

test "the random libraries get each verdict often" {
  var rng = random.new(1), counts = Map<Text, Int>()
  for _ in 0..100 {
    for _, verdict in random_update(edit rng).verdicts {
      counts.increment(describe(verdict).cut(' ').0)
    }
  }

  expect counts.size == 4 and counts.all((_, count) => count >= 20)
}

// Returns the current versions, or else the refusal.
fn outcome(library: [Image], new_versions: [Image]) -> (List<Image>, Text) {
  verdicts = update(library, new_versions) catch e { return ([], "{e}") }
  var current = new_versions + library.filter(it => verdicts.get(it.name()) is some(:unchanged))
  for _, verdict in verdicts {
    if verdict is :relinked(image) { current.push(image) }
  }

  (current, verdicts.map((name, verdict) => "{name} {describe(verdict)}").join("\n"))
}

test "whatever is mixed up, order doesn't matter, and the current versions can be attached" (
  seed: u64,
) {
  var rng = random.new(seed)
  for _ in 0..10 {
    model = random_update(edit rng)
    old_images = model.before.images.values()
    library = mixed_up(edit rng, old_images, model.new_versions)
    new_versions = mixed_up(edit rng, model.new_versions, old_images)
    (current, answer) = outcome(library, new_versions)
    expect outcome(shuffled(edit rng, library), shuffled(edit rng, new_versions)).1 == answer

    var session = Session()
    for image in current {
      _ = session.attach_with_imports(image, name => current.first_where(it => it.name() == name))
    }

    expect session.attached_names() == current.map(image => Text(image.name())).sorted()
  }
}

fn refusal_of(edit open: Update, image: Image) -> (Text, Text) {
  _ = open.hand_in(image) catch :not_current(module, needed_by) { return (module, needed_by) }
  panic("the step wasn't refused")
}

// Takes random steps, with fresh images and with ones that were current earlier, and compares each
// with the model and with a repeated update. It counts the kinds of step in `counts`.
fn take_random_steps(edit rng: Rng, edit counts: Map<Text, Int>) {
  var model = random_update(edit rng)
  library = model.before.images.values()
  if rng.chance(0.5) { expect model.start_over([]) }
  var open = Update(library, model.new_versions), seen = copy library
  for _ in 0..12 {
    seen.extend(model.after.images.values())
    image = if rng.chance(0.7) {
      name = random_name(edit rng, model)
      next_version(edit rng, model, name)
    } else {
      seen[rng.below(seen.size)]
    }

    (earlier, earlier_verdicts) = (copy model.new_versions, copy model.verdicts)
    kind = if model.verdicts.get(image.name()) is some(it) { describe(it) } else { "new" }
    new_versions = earlier.filter(it => it.name() != image.name()) + [image]
    if model.start_over(new_versions) {
      changed = lines_of(open.hand_in(image))
      expect changed == model.news_since(earlier_verdicts)
      expect lines_of(update(library, new_versions)) == model.lines()
      counts.increment(kind.cut(' ').0)
    } else {
      expect update(library, new_versions) fails :not_current(_, _)
      is_stale = not model.after.images.has(image.name())
      (module, needed_by) = refusal_of(edit open, image)
      expect (needed_by == image.name()) == is_stale
      expect new_versions.any(it => it.name() == needed_by and it.imports().has(module))
      expect model.start_over(earlier)
      counts.increment(if is_stale { "stale" } else { "in the way" })
    }

    expect lines_of(open.verdicts()) == model.lines()
  }
}

test "each step of an open update does what the model and a repeated update do" (seed: u64) {
  var rng = random.new(seed), counts = Map<Text, Int>()
  take_random_steps(edit rng, edit counts)
}

test "the random steps replace each kind of module, and are refused for each reason" {
  var rng = random.new(1), counts = Map<Text, Int>()
  for _ in 0..200 { take_random_steps(edit rng, edit counts) }
  expect counts.size == 7 and counts.all((_, count) => count >= 40)
}

// Hands in a new version of each module that needs rechecking, until none does. A module's new
// version depends only on its name and on the current versions of its old imports.
fn recheck_all(edit model: Model, edit order: Rng) -> List<Text> {
  library = model.before.images.values()
  var open = Update(library, model.new_versions)
  loop {
    due = model.verdicts.filter((_, verdict) => verdict is :recheck(_)).keys()
    name = order.choice(due) else return lines_of(open.verdicts())
    var lost = Set<Text>()
    source = carried_source(model.before, name, model.after, edit lost)
    image = model.after.seal(name, source)
    _ = open.hand_in(image)
    expect model.start_over(model.new_versions + [image])
    expect lines_of(open.verdicts()) == lines_of(update(library, model.new_versions))
  }
}

test "rechecking to the end gives the same library in any order" (seed: u64) {
  var order = random.new(seed)
  for stream in 0..5 {
    var first_rng = random.stream(seed, stream), second_rng = random.stream(seed, stream)
    var first = random_update(edit first_rng), second = random_update(edit second_rng)
    expect recheck_all(edit first, edit order) == recheck_all(edit second, edit order)
    expect first.before.images.all((name, _) => {
      first.after.images[name].bytes() == second.after.images[name].bytes()
    })
  }
}
