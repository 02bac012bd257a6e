// The limits that the tests in this folder put on a call's time and memory. Each other file here,
// apart from large_shapes.tests, guards the cost of the calls that it's named after.
//
// A test belongs here if its input is so large that a wasteful call would break its limit. One that
// only checks an answer belongs in the folder above, whatever its size.

import regions { Region }
import tasks

// Both limits are twice what most calls here need, or more, and well below what quadratic work
// would. A test counts CPU time in steps, so a slow machine makes no difference.
pub fn cheaply<T: Copy + Owned, E: Copy>(
  work: concurrent fn() -> T fails E,
  cpu: Duration = 4s,
) -> T {
  tasks.isolated(limits: tasks.Limits { cpu: :total(cpu), memory: 128 << 20 }, work)
}

// A call that's repeated for each net of a chip has to be far cheaper than a sweep of the layer.
pub fn net_by_net(work: concurrent fn() -> Region) -> Region {
  tasks.isolated(limits: tasks.Limits { cpu: :total(1s) }, () => {
    var answer = Region.empty()
    for _ in 0..10_000 { answer = work() }
    answer
  })
}

// Allows the memory of this many copies of a layer, which takes 8 bytes for each rectangle.
pub fn within_memory_of<T: Copy + Owned, E: Copy>(
  copies: Int,
  layer: Region,
  work: concurrent fn() -> T fails E,
) -> T {
  tasks.isolated(limits: tasks.Limits { memory: copies * 8 * layer.rect_count() }, work)
}
