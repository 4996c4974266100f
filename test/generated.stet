// Runs random sessions with graphs that are too large for the plain sealer, and with objects of
// every shape, and checks a hash of all that the package answered.
import codec
import layered_heap { Module, Root, Session, Value }
import random { Rng }
import sha256 { Sha256 }

// This comes from running the same program on the package before it was tuned.
const expected = "d1ad7ce5e55bb2818ec545083bccf8a2e86a2936edc3235d421c6394f2bbc6a6"

type Trial {
  rng: Rng,
  has_cycles: Bool,
  session: Session,
  held: List<Value> = [Value.of_int(0), Value.of_int(-1)],
  roots: List<Root> = [],
  modules: List<Module> = [],
}

fn Trial.pick(edit self) -> Value {
  reach = if @rng.chance(0.6) { min(@held.size, 4) } else { @held.size }
  @held[@held.size - 1 - @rng.below(reach)]
}

// There are few kinds and bytes, and some objects are made twice, so that many are twins.
fn Trial.allocate(edit self) {
  field_count = if @rng.chance(0.001) { @rng.between(2046, 2049) } else { @rng.below(6) }
  byte_count = if @rng.chance(0.002) { @rng.between(4094, 4097) } else { @rng.below(20) }
  fields = List.filled_by(field_count, _ => @pick())
  bytes = List.filled(if @rng.chance(0.3) { byte_count } else { 0 }, u8(@rng.below(3)))
  kind = u8(@rng.below(2))
  for _ in 0..=@rng.below(2) { @held.push(@session.allocate(kind, fields, bytes)) }
}

fn Trial.use_field(edit self, edit answers: Sha256) {
  object = @pick()
  if object.to_int() is not none or @session.field_count(object) == 0 { return }
  answers.add(@session.bytes(object))
  answers.add([@session.kind(object)])
  index = @rng.below(@session.field_count(object))
  @held.push(@session.field(object, index))
  if object.is_sealed() or @rng.chance(0.9) { return }
  value = if @has_cycles { @pick() } else { Value.of_int(7) }
  @session.set_field(object, index, value)
}

fn Trial.seal(edit self, name: Str, edit answers: Sha256) {
  exports = Map.of_pairs(List.filled_by(@rng.between(1, 20), n => ("{n}", @pick())))
  image = @session.seal(name, exports, 1 << @rng.between(10, 24)) catch :too_large(_) {
    return answers.add("too large")
  }

  answers.add(@session.seal(name, exports, image.bytes().size).bytes())
  module = @session.attach(image)
  @held.push(@session.lookup(module, "0") else panic("it has an export named 0"))
  @modules.push(module)
}

fn Trial.collect(edit self, edit answers: Sha256) {
  if @rng.chance(0.7) and @modules.pop() is some(module) { @session.close(module) }
  if @rng.chance(0.4) and not @roots.is_empty() {
    @session.release(@roots.swap_remove(@rng.below(@roots.size)))
  }

  value = @pick()
  if @rng.chance(0.2) and not @roots.is_empty() {
    @session.set(@roots[@rng.below(@roots.size)], value)
  } else {
    @roots.push(@session.root(value))
  }

  answers.add("{@session.collect()}")
  @held.retain(held => @session.is_live(held))
  for root in @roots { @held.push(@session.get(root)) }
}

fn main() {
  var answers = Sha256.new()
  for seed in 0..1000 {
    var trial = Trial { rng: random.new(seed), has_cycles: seed % 2 == 0, session: Session() }
    rarity = [10, 100, 1000][seed % 3]
    for step in 0..3000 {
      match trial.rng.below(rarity) {
        0 => trial.seal("M{step}", edit answers)
        1 => trial.collect(edit answers)
        n if n % 3 == 0 => trial.use_field(edit answers)
        else => trial.allocate()
      }
    }
  }

  found = codec.hex(answers.digest())
  if found != expected {
    panic("the answers have changed, and their hash is now {found}")
  }
}
