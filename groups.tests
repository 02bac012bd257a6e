type Member = Int where 0 <= it < 12

test "each number's leader is the smallest that it was joined to" (joins: List<(Member, Member)>) {
  var groups = Groups(12), leaders = List.filled_by(12, n => n)
  for (a, b) in joins {
    groups.join(a, b)
    (low, high) = (min(leaders[a], leaders[b]), max(leaders[a], leaders[b]))
    leaders = leaders.map(leader => if leader == high { low } else { leader })
  }

  firsts = Set.of(leaders).keys()
  for n, label in groups.labels() { expect firsts[label] == leaders[n] }
  for n, leader in leaders { expect groups.find(n) == leader }
}

// Joining from the top down makes one long path. Following all of it each time would run out of
// time.
test "a long chain is searched from its far end many times" {
  size = 1_000_000
  var groups = Groups(size)
  for n in reverse 1..size { groups.join(n - 1, n) }
  for _ in 0..size { expect groups.find(size - 1) == 0 }
}
