// Sorts the numbers below some size into groups, which can be joined (a union-find). The one in the
// package graph panics on a number past 2^32, and this package promises never to panic.

// Each number points to a smaller one in its group, except the smallest, which points to itself.
pub type Groups { parents: List<Size> }
  claim points_back(@parents)

pub fn Groups.new(size: Size) -> Groups {
  claim result.size() == size
  claim every n in 0..size { result.leader(n) == n }

  Groups { parents: List.filled_by(size, n => n) }
}

// The smallest number in n's group. It halves the path that it follows, which keeps later ones
// short.
pub fn Groups.find(edit self, n: Size) -> Size {
  proved require n < @size()
  claim result == (old self).leader(n) and @size() == (old self).size()
  claim every other in 0..@size() { @leader(other) == (old self).leader(other) }

  var at = n
  while @parents[at] != at {
    @parents[at] = @parents[@parents[at]]
    at = @parents[at]
  }

  at
}

pub fn Groups.join(edit self, a: Size, b: Size) {
  proved require a < @size() and b < @size()
  spec leader_a = (old self).leader(a)
  spec leader_b = (old self).leader(b)
  claim @size() == (old self).size()
  claim every n in 0..@size() {
    was = (old self).leader(n)
    @leader(n) == if was == leader_a or was == leader_b { min(leader_a, leader_b) } else { was }
  }

  first = @find(a)
  second = @find(b)
  @parents[max(first, second)] = min(first, second)
}

pub spec fn Groups.size(self) -> Int { @parents.size }

// The smallest number in n's group.
pub spec fn Groups.leader(self, n: Int) -> Int { root(@parents, n) }

spec fn points_back(parents: [Size]) -> Bool {
  every n, parent in parents { parent <= n }
}

spec fn root(parents: [Size], n: Int) -> Int {
  decreases max(n, 0)

  if 0 <= n < parents.size and parents[n] < n { root(parents, parents[n]) } else { n }
}
