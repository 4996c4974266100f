// A session refuses what belongs to another, even if the two have had the same history.
import layered_heap { Module, Root, Session, Value }
import parallel
import sim
import tasks
import ./helpers { export_of, layer, seal_one }

type Owner { session: Session, working: Value, in_image: Value, root: Root, module: Module }

fn owner(take session: Session) -> Owner {
  module = session.attach(layer("Base", "base"))
  in_image = export_of(session, module)
  working = session.allocate(1, [in_image])
  root = session.root(working)
  Owner { session, working, in_image, root, module }
}

type Use = kind | field_count | field | bytes | change | store | allocate | root | set_root | seal

fn use_value(edit own: Owner, use: Use, value: Value) {
  edit session = own.session
  match use {
    :kind => _ = session.kind(value)
    :field_count => _ = session.field_count(value)
    :field => _ = session.field(value, 0)
    :bytes => _ = session.bytes(value)
    :change => session.set_field(value, 0, Value.of_int(0))
    :store => session.set_field(own.working, 0, value)
    :allocate => _ = session.allocate(1, [value])
    :root => _ = session.root(value)
    :set_root => session.set(own.root, value)
    :seal => _ = seal_one(session, "M", value)
  }
}

test "another session's reference is refused by every call" {
  sim.allow_panics(1)
  (use, is_sealed) = (each(Use.all), each(false, true))
  expect tasks.isolated(() => {
    var own = owner(Session())
    other = owner(Session())
    use_value(edit own, use, if is_sealed { other.in_image } else { other.working })
  }) fails tasks.StopReport { .. }
}

test "those calls accept the session's own reference" {
  var own = owner(Session())
  expect use_value(edit own, each(Use.all), copy own.working) succeeds
}

type HandleUse = get | set | release | lookup | close

fn use_handle(use: HandleUse, is_own: Bool) {
  Owner { session: first, root, module, .. } = owner(Session())
  var session = if is_own { first } else { owner(Session()).session }
  match use {
    :get => _ = session.get(root)
    :set => session.set(root, Value.of_int(0))
    :release => session.release(root)
    :lookup => _ = session.lookup(module, "it")
    :close => session.close(module)
  }
}

test "another session's root or module is refused by every call" {
  sim.allow_panics(1)
  use = each(HandleUse.all)
  expect use_handle(use, true) succeeds
  expect tasks.isolated(() => use_handle(use, false)) fails tasks.StopReport { .. }
}

test "another session's reference is never live, and never equal to one of this session's" {
  other = owner(Session.numbered(0))
  var own = owner(Session.numbered(each(-1, 1, 2)))
  expect own.working != other.working and own.in_image != other.in_image
  expect not Session().is_live(other.in_image)
  for _ in 0..5 {
    expect not own.session.is_live(other.working) and not own.session.is_live(other.in_image)
    own.session.collect()
  }
}

test "numbered sessions work side by side, and their numbers don't affect an image" {
  base = layer("Base", "base")
  digests = parallel.filled_by(4, number => {
    var session = Session.numbered(number)
    module = session.attach(base)
    top = session.allocate(2, [export_of(session, module)], "top")
    seal_one(session, "Top", top).digest()
  })

  expect digests.all(digest => digest == layer("Top", "top", [base]).digest())
}
