type Few = Int where 1 <= it <= 24

test "a ring has an impression or a space on the first spoke" {
  expect Division { count: 3, phase: :impression }.marks() == [0, 2, 4]
  expect Division { count: 2, phase: :space }.angles() == [tau / 4.0, tau * 3.0 / 4.0]
}

// Looks for the middle of a space under each impression, as a potter would.
fn nests_by_eye(sparse: Division, dense: Division) -> Bool {
  middles = dense.angles().map(angle => angle + tau / F64(2 * dense.count))
  sparse.angles().all(angle => middles.any(middle => (angle - middle).cos() > 1.0 - 1e-9))
}

test "rings nest just when each sparse impression is opposite the middle of a space" {
  divisions = openings(1, 24)
  for dense in divisions {
    for sparse in divisions.filter(sparse => sparse.count <= dense.count) {
      expect nests(sparse, dense) == nests_by_eye(sparse, dense)
      expect nests(dense, sparse) == nests(sparse, dense)
    }
  }
}

test "sequels are all the divisions that fit and nest" (
  symmetry: Few,
  repeats: Few,
  phase: Phase,
  capacity: u8,
) {
  previous = Division { count: symmetry * repeats, phase }
  expect sequels(previous, symmetry, capacity).sorted_by(next => next.count)
    == openings(symmetry, capacity).filter(next => nests(previous, next))
}

test "a ring of 12 can be followed by its half, its equal or its multiples" {
  next = sequels(Division { count: 12, phase: :space }, 6, 40)
  expect next.map(each => "{each.count} {each.phase}").sorted()
    == ["12 impression", "24 space", "36 impression", "6 impression", "6 space"]
}

// Returns every way to give these counts phases so that they nest.
fn all_staggers(counts: [Count]) -> List<List<Division>> {
  var stacks: List<List<Division>> = [[]]
  for count in counts {
    stacks = stacks.flat_map(stack => Phase.all.map(phase => stack + [Division { count, phase }]))
  }

  stacks.filter(stack => every i in 1..stack.size { nests(stack[i - 1], stack[i]) })
}

fn expect_best_stagger(counts: [Count], leaders: [Int]) {
  stacks = all_staggers(counts)
  best = stacks.map(stack => leaders.map(i => stack[i].phase is :space)).min()
  found = stagger(counts, i => leaders.has(i))
  expect found.map(stack => leaders.map(i => stack[i].phase is :space)) == best
  if found is some(stack) { expect stacks.has(stack) }
}

test "any five counts are staggered if they can be, with the lowest leaders on the spokes" {
  choices: List<Count> = [6, 12, 18, 24, 36]
  for number in 0..5.pow(5) {
    counts = List.filled_by(5, i => choices[number / 5.pow(i) % 5])
    expect_best_stagger(counts, [0, 1, 2, 3, 4])
    expect_best_stagger(counts, [1, 4])
    expect_best_stagger(counts, [2, 3])
  }
}
