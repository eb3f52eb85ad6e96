// Why the tastings stay within Knuth's sum. Its odd terms pay for placing the losers, and its even
// terms pay for the pairing and for sorting the winners.
part of merge_insertion

// The first `losers` odd terms. Term k is log2_up(3k) - 2, and losers[i] gets term 2i + 1.
spec fn placing_cost(losers: Int) -> Int {
  claim result >= 0

  if losers <= 0 { 0 } else { placing_cost(losers - 1) + log2_up(6 * losers - 3) - 2 }
}

proof fn worst_case_by_rounds(n: Int) {
  require n >= 0
  claim known_worst_case(n) == n / 2 + known_worst_case(n / 2) + placing_cost(n - n / 2)

  if n > 0 { worst_case_by_rounds(n - 1) }
}

// Two Jacobsthal numbers in a row. They add up to a power of two.
spec fn is_batch(start: Int, end: Int) -> Bool {
  1 <= start < end and (end - 2 * start).abs() == 1 and start + end == 1 << log2_up(start + end)
}

// A search for one of a batch's losers costs no more than that loser's term.
proof fn search_is_paid_for(
  searched: Size,
  start: Int,
  batch_end: Int,
  i: Int,
  end: Int,
  losers: Int,
) {
  require is_batch(start, batch_end), searched < start + batch_end, start <= i < end <= losers
  claim searched.bit_width() <= placing_cost(i + 1) - placing_cost(i)
  claim placing_cost(start) <= placing_cost(i) and placing_cost(end) <= placing_cost(losers)

  spec power = start + batch_end

  // The search has at most `power` places, and 6i + 3 is over twice that, so its term is enough.
  prove searched.bit_width() <= log2_up(power) and 6 * i + 3 > 2 * power
}
