// Finds which nodes of a graph are equal however far their edges are followed, even around cycles.
// This is Hopcroft's partition refinement, in Valmari and Lehtinen's form. It takes O(m log n)
// time.

// A node has at most one edge at each position.
pub data Edge { source: u32, position: u32, target: u32 }

// Returns a class for each node, which is less than the number of nodes. Two nodes share a class if
// they have the same label, and their edges at each position lead to nodes that share a class.
pub fn classes_of(labels: [u32], edges: [Edge]) -> List<u32> {
  incoming = Incoming(labels.size, edges)

  // A cord is a set of edges that have the same position, and in the end the same target block.
  var blocks = Partition(labels), cords = Partition(edges.map(edge => edge.position))

  // Block 0 never has to split the cords, since its edges are those that the others leave behind.
  var block = 1, cord = 0
  while cord < cords.sets.size {
    for edge in cords.members(cord) { blocks.mark(edges[edge].source) }
    blocks.split_marked()
    cord += 1

    while block < blocks.sets.size {
      for node in blocks.members(block) {
        for edge in incoming.edges_to(node) { cords.mark(edge) }
      }

      cords.split_marked()
      block += 1
    }
  }

  blocks.places.map(place => place.set)
}

// The edges' numbers, grouped by their targets.
type Incoming { starts: List<u32>, edges: List<u32> }

fn Incoming.new(node_count: Size, edges: [Edge]) -> Incoming {
  var starts = List.filled(node_count + 1, u32(0)), grouped = List.filled(edges.size, u32(0))
  for edge in edges { starts[edge.target] += 1 }
  for node in 0..node_count { starts[node + 1] += starts[node] }
  for number, edge in edges {
    starts[edge.target] -= 1
    grouped[starts[edge.target]] = u32(number)
  }

  Incoming { starts, edges: grouped }
}

fn Incoming.edges_to(self, node: u32) -> [u32] { @edges[@starts[node]..@starts[node + 1]] }

// A set is a run of a Partition's items, and its marked ones come first.
type Run { start: u32, marked_end: u32, end: u32 }
type Place { set: u32, at: u32 }

// Divides the numbers from 0 into sets. `touched` lists the sets that have a marked item.
type Partition { items: List<u32>, places: List<Place>, sets: List<Run>, touched: List<u32> = [] }

// Starts with a set for each different key.
fn Partition.new(keys: [u32]) -> Partition {
  var items = List.filled_by(keys.size, item => u32(item)), sets = List<Run>()
  var places = List.filled(keys.size, Place { set: 0, at: 0 })
  items.sort_by_int(item => keys[item])
  for index, item in items {
    at = u32(index)
    if at == 0 or keys[item] != keys[items[at - 1]] {
      sets.push(Run { start: at, marked_end: at, end: at })
    }

    sets[sets.size - 1].end += 1
    places[item] = Place { set: u32(sets.size - 1), at }
  }

  Partition { items, places, sets }
}

fn Partition.members(self, set: Size) -> [u32] { @items[@sets[set].start..@sets[set].end] }

// An item mustn't be marked twice before a split.
inline fn Partition.mark(edit self, item: u32) {
  place = @places[item]
  edit run = @sets[place.set]
  if run.marked_end == run.start { @touched.push(place.set) }
  displaced = @items[run.marked_end]
  @items[place.at] = displaced
  @places[displaced].at = place.at
  @items[run.marked_end] = item
  @places[item].at = run.marked_end
  run.marked_end += 1
}

// Splits each set into its marked and unmarked items. The smaller part becomes the new set, so an
// item moves to a new set at most log n times.
fn Partition.split_marked(edit self) {
  while @touched.pop() is some(set) {
    Run { start, marked_end, end } = copy @sets[set]
    marked = Run { start, marked_end: start, end: marked_end }
    if marked_end == end {
      @sets[set] = marked
      continue
    }

    rest = Run { start: marked_end, marked_end, end }
    (smaller, larger) = if marked_end - start <= end - marked_end {
      (marked, rest)
    } else {
      (rest, marked)
    }

    for at in smaller.start..smaller.end { @places[@items[at]].set = u32(@sets.size) }
    @sets[set] = larger
    @sets.push(smaller)
  }
}
