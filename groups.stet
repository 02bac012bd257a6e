// Sorts the numbers below some size into groups, which can be joined (a union-find). The one in the
// package graph panics on a number past 2^32, and this package promises never to panic.

part proofs/groups

// Each number points to a smaller one in its group, except the smallest, which points to itself.
pub type Groups { parents: List<Size> }
  claim points_back(@parents)

pub fn Groups.new(size: Size) -> Groups {
  claim result.size() == size
  claim every n in 0..size { result.leader(n) == n }

  Groups { parents: List.filled_by(size, n => n) }
}

// The smallest number in n's group. It halves the path that it follows, which keeps later ones
// short.
pub fn Groups.find(edit self, n: Size) -> Size {
  proved require n < @size()
  claim result == (old self).leader(n) and @size() == (old self).size()
  claim every other in 0..@size() { @leader(other) == (old self).leader(other) }

  var at = n
  while @parents[at] != at {
    spec before = @parents
    @parents[at] = @parents[@parents[at]]
    prove every other in 0..before.size { root(@parents, other) == root(before, other) } by {
      repointing(before, @parents, at, @parents[at], other)
    }

    at = @parents[at]
  }

  at
}

pub fn Groups.join(edit self, a: Size, b: Size) {
  proved require a < @size() and b < @size()
  spec leader_a = (old self).leader(a)
  spec leader_b = (old self).leader(b)
  claim @size() == (old self).size()
  claim every n in 0..@size() {
    was = (old self).leader(n)
    @leader(n) == if was == leader_a or was == leader_b { min(leader_a, leader_b) } else { was }
  }

  first = @find(a)
  second = @find(b)
  (low, high) = (min(first, second), max(first, second))
  spec before = @parents
  @parents[high] = low
  prove every n in 0..before.size {
    root(@parents, n) == if root(before, n) == high { low } else { root(before, n) }
  }
}

// Which group each number is in, counting the groups from 0 in order of their leaders.
pub fn Groups.labels(self) -> List<Size> {
  claim result.size == @size() and counts_up(result)
  claim every a in 0..@size() {
    every b in 0..@size() { (result[a] == result[b]) == (@leader(a) == @leader(b)) }
  }

  var labels = List<Size>(), count = 0
  for n, parent in @parents {
    invariant labels.size == n and 0 <= count <= n and counts_up(labels)
    invariant every label in labels { label < count }
    invariant every k in 0..count {
      any i in 0..n { labels[i] == k }
    }

    if parent == n {
      labels.push(count)
      count += 1
    } else {
      labels.push(labels[parent])
    }
  }

  labels
}

// Whether no label appears until all the smaller ones have.
pub spec fn counts_up(labels: [Size]) -> Bool {
  every j, label in labels {
    every smaller in 0..label {
      any i in 0..j { labels[i] == smaller }
    }
  }
}

pub spec fn Groups.size(self) -> Int { @parents.size }

// The smallest number in n's group.
pub spec fn Groups.leader(self, n: Int) -> Int { root(@parents, n) }

spec fn points_back(parents: [Size]) -> Bool {
  every n, parent in parents { parent <= n }
}

spec fn root(parents: [Size], n: Int) -> Int {
  claim result <= n
  claim if 0 <= n < parents.size { 0 <= result <= parents[result] }

  decreases max(n, 0)

  if 0 <= n < parents.size and parents[n] < n { root(parents, parents[n]) } else { n }
}
