// A fact about sums that several proofs use.

// Two lists with no repeats have the same sum if each item adds as much to one as to the other.
pub proof fn agree<T: Exact>(a: [T], f: fn(T) -> Int, b: [T], g: fn(T) -> Int) {
  require a.all_distinct(x => x), b.all_distinct(x => x)
  require every x in a {
    f(x) == if b.has(x) { g(x) } else { 0 }
  }

  require every x in b { a.has(x) or g(x) == 0 }
  claim a.sum(f) == b.sum(g)

  if a.size > 0 {
    last = a[a.size - 1]
    if b.find(last) is some(at) {
      agree(a[..a.size - 1], f, b.without(at), g)
    } else {
      agree(a[..a.size - 1], f, b, g)
    }
  }
}
