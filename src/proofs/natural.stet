// How a number's value follows from its limbs.

part of natural

proof fn same_limbs(a: [u64], b: [u64], count: Int) {
  require count <= a.size, count <= b.size, every i in 0..count { a[i] == b[i] }
  claim value_below(a, count) == value_below(b, count)

  if count > 0 { same_limbs(a, b, count - 1) }
}

proof fn weight_is_power(place: Int) {
  require place >= 0
  claim weight(place) == pow2(64 * place)

  if place > 0 {
    weight_is_power(place - 1)
    pow2_of_sum(64, 64 * (place - 1))
  }
}

proof fn moved_limbs(before: [u64], after: [u64], by: Int, count: Int) {
  require by >= 0, 0 <= count <= before.size, count + by <= after.size
  require every i in 0..by { after[i] == 0 }
  require every i in by..count + by { after[i] == before[i - by] }
  claim value_below(after, count + by) == value_below(before, count) * weight(by)
  claim weight(count + by) == weight(count) * weight(by)

  if count > 0 { moved_limbs(before, after, by, count - 1) }
}

proof fn value_is_below_weight(limbs: [u64], count: Int) {
  require 0 <= count <= limbs.size
  claim value_below(limbs, count) < weight(count)

  if count > 0 { value_is_below_weight(limbs, count - 1) }
}

proof fn top_limb_decides(a: [u64], b: [u64], top: Int) {
  require 0 <= top < a.size, top < b.size
  claim if a[top] < b[top] { value_below(a, top + 1) < value_below(b, top + 1) }

  value_is_below_weight(a, top)
}
