// Why `next_ordering` skips none.
part of simulation

// The first ordering comes before the second in a dictionary.
spec fn is_earlier(a: [u32], b: [u32]) -> Bool {
  any i in 0..a.size { rises_at(a, b, i) }
}

// The two first differ at i, where the second is higher.
spec fn rises_at(a: [u32], b: [u32], i: Int) -> Bool {
  a.size == b.size and 0 <= i < a.size and a[..i] == b[..i] and a[i] < b[i]
}

spec fn is_falling(places: [u32], from: Int) -> Bool {
  every j in 0..places.size {
    every i in max(from, 0)..j { places[i] > places[j] }
  }
}

// The item at `pivot` went up as little as it could, and what follows went from last to first.
spec fn is_step(was: [u32], now: [u32], pivot: Int) -> Bool {
  is_permutation(was, now)
    and rises_at(was, now, pivot)
    and (every j in pivot + 1..was.size { was[j] <= was[pivot] or was[j] >= now[pivot] })
    and every j in pivot + 1..was.size {
      every i in pivot + 1..j { was[i] >= was[j] and now[i] <= now[j] }
    }
}

proof fn step_skips_none(was: [u32], now: [u32], pivot: Int) {
  require is_step(was, now, pivot)
  claim every other: List<u32> {
    every i in 0..was.size {
      every j in 0..was.size {
        if is_permutation(other, now) { not (rises_at(was, other, i) and rises_at(other, now, j)) }
      }
    }
  } by {
    is_not_between(was, other, now, pivot, i, j)
  }
}

proof fn is_not_between(was: [u32], other: [u32], now: [u32], pivot: Int, i: Int, j: Int) {
  require is_step(was, now, pivot), is_permutation(other, now)
  claim not (rises_at(was, other, i) and rises_at(other, now, j))

  if rises_at(was, other, i) and rises_at(other, now, j) {
    comes_from_the_rest(was, other, i)
    comes_from_the_rest(now, other, j)
  }
}

// If two orderings start alike, one's next item is among the rest of the other.
proof fn comes_from_the_rest(a: [u32], b: [u32], at: Int) {
  require is_permutation(a, b), 0 <= at < a.size, a[..at] == b[..at]
  claim a[at..].has(b[at])
}
