import random

// Starts with every pair of nodes that look alike, and strikes pairs out until none changes.
fn plain_equality(labels: [u32], children: [List<u32>]) -> List<List<Bool>> {
  n = labels.size
  var equal = List.filled_by(n, a => List.filled_by(n, b => {
    labels[a] == labels[b] and children[a].size == children[b].size
  }))

  loop {
    before = copy equal
    for a in 0..n {
      for b in 0..n {
        if not before[a][b] { continue }
        for position, child in children[a] {
          if not before[child][children[b][position]] { equal[a][b] = false }
        }
      }
    }

    if equal == before { return equal }
  }
}

test "the classes are those that comparing every pair finds" (seed: u64) {
  var rng = random.new(seed)
  n = rng.below(16)
  fewest = rng.below(3)
  labels = List.filled_by(n, _ => u32(rng.chance(0.15)))
  children = List.filled_by(n, _ => {
    List.filled_by(fewest + Int(rng.chance(0.1)), _ => u32(rng.below(n)))
  })

  var edges = List<Edge>()
  for source, targets in children {
    for position, target in targets {
      edges.push(Edge { source: u32(source), position: u32(position), target })
    }
  }

  classes = classes_of(labels, edges)
  expect classes.all(class => class < n)
  expect classes.map(a => classes.map(b => a == b)) == plain_equality(labels, children)
}

// Refining every class in rounds would take a round for each node here.
test "a long ring folds onto its period" {
  (size, period) = (40_000, 20_000)
  labels = List.filled_by(size, node => u32(node % period == 0))
  edges = List.filled_by(size, node => {
    Edge { source: u32(node), position: 0, target: u32((node + 1) % size) }
  })

  classes = classes_of(labels, edges)
  expect Set.of(classes).size == period and classes[..period] == classes[period..]
}
