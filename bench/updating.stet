// Updates libraries whose shapes could make the time grow faster than the size. It takes a number
// of objects, prints how long each update took, and panics if any verdict is wrong.
import io
import layered_heap { Image, Session, Update, Value, Verdict }
import ./checks { export_of, recheck_in_order }
import ./timing { timed }

// How the changed module's objects are joined. Unless they're numbered, all but the first look
// alike.
type Shape = chain | numbered_chain | cycle | wide | many_names

// `extra` adds an export that moves the other objects, and `mark` is in the first object.
fn base_of(shape: Shape, count: Size, mark: Str, extra: Bool) -> Image {
  var session = Session(), exports = Map<Text, Value>()
  first = session.allocate(0, [Value.of_int(0)], mark)
  var objects: List<Value> = [first]
  for at in 1..count {
    label = if shape == :numbered_chain { "{at}" } else { "" }
    objects.push(session.allocate(1, [objects[at - 1]], label))
  }

  exports["it"] = objects[count - 1]
  match shape {
    :chain | :numbered_chain => {}
    :cycle => session.set_field(first, 0, objects[count - 1])
    :wide => exports["all"] = session.allocate(2, objects)
    :many_names => for at in 0..count { exports["name {at}"] = objects[count - 1 - at % 2] }
  }

  if extra { exports["a"] = session.allocate(0, bytes: "a") }
  session.seal("Base", exports)
}

// Each of these modules links to its own share of the base's objects.
fn users_of(base: Image, count: Size, user_count: Size) -> List<Image> {
  var session = Session()
  var objects: List<Value> = [export_of(edit session, base)]
  for at in 1..count { objects.push(session.field(objects[at - 1], 0)) }
  List.filled_by(user_count, number => {
    top = session.allocate(
      3,
      objects[number * count / user_count..(number + 1) * count / user_count],
    )
    session.seal("User{number}", Map.of_pairs([("it", top)]))
  })
}

fn timed_update(what: Str, library: [Image], new_versions: [Image]) -> Map<Text, Verdict> {
  timed(what, () => layered_heap.update(library, new_versions)).answer
}

fn expect_relinked(verdicts: Map<Text, Verdict>, rebuilt: [Image]) {
  for wanted in rebuilt {
    :relinked(image) = verdicts[wanted.name()] else panic("a module wasn't relinked")
    if image.bytes() != wanted.bytes() { panic("a relinked image differs from a rebuilt one") }
  }
}

fn update_one_module(shape: Shape, count: Size) {
  user_count = count / 100
  base = base_of(shape, count, "old", false)
  library = [base] + users_of(base, count, user_count)
  larger = base_of(shape, count, "old", true)
  verdicts = timed_update("{shape.name}, moved", library, [larger])
  expect_relinked(verdicts, users_of(larger, count, user_count))

  // Every object leads to the first, so none has a match now.
  stale = timed_update("{shape.name}, changed", library, [base_of(shape, count, "new", false)])
  if stale.count((_, verdict) => verdict is :recheck(_)) != user_count {
    panic("a module that needs rechecking got another verdict")
  }
}

// A module with a link to each of the base's objects is replaced too.
fn update_many_links(count: Size) {
  (library, rebuilt) = (linked_stack(count, false), linked_stack(count, true))
  expect_relinked(timed_update("many links", library, rebuilt[..2]), rebuilt[2..])
}

fn linked_stack(count: Size, extra: Bool) -> List<Image> {
  base = base_of(:chain, count, "old", extra)
  stack_on([base] + users_of(base, count, 1), 1)
}

// Adds modules that each import the one before it. Their names run the other way.
fn stack_on(take images: List<Image>, height: Size) -> List<Image> {
  var session = Session()
  for image in images { _ = session.attach(image) }
  for at in 0..height {
    below = export_of(edit session, images[images.size - 1])
    top = session.allocate(3, [below])
    images.push(session.seal("M{(height - at).zero_pad(9)}", Map.of_pairs([("it", top)])))
  }

  images
}

fn update_tall_stack(height: Size) {
  library = stack_on([base_of(:chain, 1, "old", false)], height)
  rebuilt = stack_on([base_of(:chain, 1, "old", true)], height)
  expect_relinked(timed_update("tall stack", library, rebuilt[..1]), rebuilt[1..])
}

// Each step makes just one other module need rechecking, so it mustn't visit all the rest.
fn recheck_tall_stack(height: Size) {
  library = stack_on([base_of(:chain, 1, "old", false)], height)
  rebuilt = stack_on([base_of(:chain, 1, "new", false)], height)
  timed("tall stack, in steps", () => recheck_in_order(library, rebuilt, 1))
}

// One step relinks every other module, and the next puts them all back. The last module imports all
// the others, so it mustn't be judged again for each.
fn step_under_tall_stack(height: Size) {
  library = with_roof(stack_on([base_of(:chain, 1, "old", false)], height))
  rebuilt = with_roof(stack_on([base_of(:chain, 1, "old", true)], height))
  timed("tall stack, and back", () => {
    var update = Update(library, [])
    expect_relinked(update.hand_in(rebuilt[0]), rebuilt[1..])
    if update.hand_in(library[0]).count((_, verdict) => verdict is :unchanged) != height + 1 {
      panic("putting the old version back didn't leave every module unchanged")
    }
  })
}

fn with_roof(images: [Image]) -> List<Image> {
  var session = Session()
  tops = images.map(image => export_of(edit session, image))
  roof = session.allocate(3, tops)
  images + [session.seal("Roof", Map.of_pairs([("it", roof)]))]
}

// Every module imports the base, and each is handed in with no other verdict changing.
fn recheck_many_users(count: Size) {
  (base, changed) = (base_of(:chain, count, "old", false), base_of(:chain, count, "new", false))
  (library, rebuilt) = ([base] + users_of(base, count, count), users_of(changed, count, count))
  timed("many users, in steps", () => {
    var update = Update(library, [changed])
    for image in rebuilt {
      if not update.hand_in(image).is_empty() { panic("a step changed an unrelated verdict") }
    }
  })
}

fn main() -> u8 {
  [argument] = Env.args() else return io.report(2, "usage: updating OBJECTS")
  if argument.to_int() is some(count) and 100 <= count <= layered_heap.max_fields {
    for shape in Shape.all { update_one_module(shape, count) }
    update_many_links(count)
    update_tall_stack(count / 10)
    recheck_tall_stack(count / 10)
    step_under_tall_stack(count / 10)
    recheck_many_users(count / 10)
    return 0
  }

  io.report(2, "the count is out of range")
}
