// A fact about sums that several proofs use.

// Two lists with no repeats have the same sum if each item adds as much to one as to the other.
pub proof fn agree<T: Exact>(a: [T], f: fn(T) -> Int, b: [T], g: fn(T) -> Int) {
  require a.all_distinct(x => x), b.all_distinct(x => x)
  require every x in a {
    f(x) == if b.has(x) { g(x) } else { 0 }
  }

  require every x in b { a.has(x) or g(x) == 0 }
  claim a.sum(f) == b.sum(g)

  if a.size > 0 {
    last = a[a.size - 1]
    if b.find(last) is some(at) {
      agree(a[..a.size - 1], f, b.without(at), g)
    } else {
      agree(a[..a.size - 1], f, b, g)
    }
  }
}

// The same, apart from one item that may be in either list.
pub proof fn agree_but_at<T: Exact>(a: [T], f: fn(T) -> Int, b: [T], g: fn(T) -> Int, odd: T) {
  require a.all_distinct(x => x), b.all_distinct(x => x)
  require every x in a { x == odd or b.has(x) and f(x) == g(x) }
  require every x in b { x == odd or a.has(x) }
  claim a.sum(f) - (if a.has(odd) { f(odd) } else { 0 })
    == b.sum(g) - (if b.has(odd) { g(odd) } else { 0 })

  agree(
    if a.find(odd) is some(i) { a.without(i) } else { a },
    f,
    if b.find(odd) is some(j) { b.without(j) } else { b },
    g,
  )
}
