import ./field { Element }
import ./polynomial { Polynomial }

pub fn with_roots(roots: [Element]) -> Polynomial {
  var product = Polynomial([1])
  for root in roots { product = product.times(polynomial.with_root(root)) }
  product
}
