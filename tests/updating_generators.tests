// Makes random libraries, and new versions of their modules, for updating_random.tests.
import layered_heap { Image, Small }
import random { Rng }
import ./updating_model { Model, Node, Slot, Snapshot, Source, carried_source }

// There are few choices, so that many objects turn out to look alike.
fn random_slot(edit rng: Rng, node_count: Size, snapshot: Snapshot) -> Slot {
  sealed = snapshot.objects.values().flatten()
  if not sealed.is_empty() and rng.chance(0.4) { return :imported(sealed[rng.below(sealed.size)]) }
  if node_count > 0 and rng.chance(0.85) { return :own(rng.below(node_count)) }
  :int(Small(rng.below(2)))
}

fn random_node(edit rng: Rng, node_count: Size, snapshot: Snapshot) -> Node {
  Node {
    kind: u8(rng.chance(0.2)),
    slots: List.filled_by(rng.below(3), _ => random_slot(edit rng, node_count, snapshot)),
    bytes: List.filled(Int(rng.chance(0.3)), u8(rng.below(2))),
  }
}

fn random_export(edit rng: Rng) -> Text { "{rng.below(6)}" }

fn random_source(edit rng: Rng, snapshot: Snapshot) -> Source {
  (count, may_have_cycles) = (rng.between(1, 6), rng.chance(0.4))
  var source = Source {}
  for at in 0..count {
    source.nodes.push(random_node(edit rng, if may_have_cycles { count } else { at }, snapshot))
  }

  for _ in 0..4 {
    source.exports[random_export(edit rng)] = random_slot(edit rng, count, snapshot)
  }

  source
}

// Adds, moves or drops an export, or changes an object.
fn change(edit rng: Rng, edit source: Source, snapshot: Snapshot) {
  (count, export) = (source.nodes.size, random_export(edit rng))
  match rng.below(4) {
    0 => source.exports[export] = random_slot(edit rng, count, snapshot)
    1 => _ = source.exports.swap_remove(export)
    2 if count > 0 => source.nodes[rng.below(count)] = random_node(edit rng, count, snapshot)
    else => {
      source.nodes.push(random_node(edit rng, count + 1, snapshot))
      source.exports["+{export}"] = :own(count)
    }
  }
}

// Makes a library and some new versions, and has the model judge the other modules.
pub fn random_update(edit rng: Rng) -> Model {
  var names: List<Text> = ["", "A", "AB", "B", "C", "a", "é"]
  var model = Model()
  rng.shuffle(edit names)
  for name in names[1..] {
    source = random_source(edit rng, model.before)
    model.before.add(model.before.seal(name, source))
  }

  // Each name comes after its old imports, unless it's moved. Then it has to be a new version, as
  // must the one that's wholly new, and it may import what used to import it.
  rotated = names.remove(rng.below(names.size))
  names.insert(rng.below(names.size + 1), rotated)
  for at, name in names {
    is_early = model.before.images.get(name) is some(image)
      and image.imports().any(imported => names[at..].has(imported))
    if is_early or not model.before.images.has(name) or rng.chance(if at < 2 { 0.7 } else { 0.2 }) {
      replace_at_random(edit rng, edit model, name)
    } else {
      model.judge(name)
    }
  }

  model
}

fn replace_at_random(edit rng: Rng, edit model: Model, name: Str) {
  var source = Source {}, lost = Set<Text>()
  if model.before.images.has(name) {
    source = carried_source(model.before, name, model.after, edit lost)
  }

  for _ in 0..rng.below(5) { change(edit rng, edit source, model.after) }
  image = model.after.seal(name, source)
  model.replace(image)
}

// Returns a version of most of the modules, which is sometimes from the wrong list, or there twice.
pub fn mixed_up(edit rng: Rng, right: [Image], wrong: [Image]) -> List<Image> {
  var images = right.filter(_ => rng.chance(0.95))
  for image in wrong {
    if not rng.chance(0.1) { continue }
    if rng.chance(0.8) { images.retain(other => other.name() != image.name()) }
    images.push(image)
  }

  images
}

// Few modules lack a current version, so this favors them.
pub fn random_name(edit rng: Rng, model: Model) -> Text {
  names = model.before.images.keys()
  if rng.choice(names.filter(it => not model.after.images.has(it))) is some(name)
      and rng.chance(0.5) {
    return name
  }

  if rng.chance(0.1) { "wholly new" } else { names[rng.below(names.size)] }
}

// Seals another version of a module, against the current versions that don't depend on it.
pub fn next_version(edit rng: Rng, model: Model, name: Str) -> Image {
  var snapshot = Snapshot(), source = Source {}, lost = Set<Text>()
  for other, image in model.after.images {
    if other != name {
      snapshot.add(image) catch _ {}
    }
  }

  if model.before.images.has(name) and rng.chance(0.7) {
    source = carried_source(model.before, name, snapshot, edit lost)
  }

  for _ in 0..rng.below(5) { change(edit rng, edit source, snapshot) }
  snapshot.seal(name, source)
}
