part of summary

pub proof fn value_of_joined(a: [FileNumber], b: [FileNumber], z: Int) {
  claim exact_value(a + b, z) == exact_value(a, z) * exact_value(b, z)

  if b.size > 0 { value_of_joined(a, b[..b.size - 1], z) }
}

pub proof fn value_without(files: [FileNumber], at: Int, z: Int) {
  require 0 <= at < files.size
  claim exact_value(files, z) == exact_value(files.without(at), z) * (z - files[at])

  value_of_joined(files[..at + 1], files[at + 1..], z)
  value_of_joined(files[..at], files[at + 1..], z)
}

pub proof fn value_ignores_order(a: [FileNumber], b: [FileNumber], z: Int) {
  require is_permutation(a, b)
  decreases a.size
  claim exact_value(a, z) == exact_value(b, z)

  if a.last() is some(last) {
    if b.find(last) is some(at) {
      value_without(b, at, z)
      value_ignores_order(a[..a.size - 1], b.without(at), z)
    }
  }
}

proof fn summary_of_joined(
  larger: Summary,
  smaller: Summary,
  all: [FileNumber],
  kept: [FileNumber],
  changed: [FileNumber],
) {
  require larger.describes(all), smaller.describes(kept), larger.values.size == smaller.values.size
  require is_permutation(all, kept + changed)
  claim larger.is_product_of(smaller, changed)

  prove every index in 0..larger.values.size {
    larger.values[index]
      == smaller.values[index] * exact_value(changed, first_point + index) % prime
  } by {
    z = first_point + index
    value_ignores_order(all, kept + changed, z)
    value_of_joined(kept, changed, z)
  }
}

proof fn quotient_is_unique(product: Summary, a: Summary, b: Summary, files: [FileNumber]) {
  require product.is_product_of(a, files), product.is_product_of(b, files)
  claim a == b

  prove every index in 0..a.values.size { a.values[index] == b.values[index] } by {
    scale = exact_value(files, first_point + index)
    field.factor_cancels(a.values[index], b.values[index], scale)
  }
}
