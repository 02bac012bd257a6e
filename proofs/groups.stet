// Lemmas about groups. None of this is compiled.

part of groups

// Pointing a number elsewhere in its own group changes no root, and pointing a root into another
// group joins them.
proof fn repointing(before: [Size], after: [Size], from: Int, to: Size, n: Int) {
  require points_back(before) and to <= from < before.size and 0 <= n < before.size
  require after == before.with_item_at(from, to)
  require before[from] == from or (to < from and root(before, to) == root(before, from))
  claim root(after, n)
    == if root(before, n) == root(before, from) { root(before, to) } else { root(before, n) }

  decreases n

  if after[n] < n { repointing(before, after, from, to, after[n]) }
}
