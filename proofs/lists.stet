// General facts about lists that ascend or have no repeats. None of this is compiled.
import ../xormap { Id, is_ascending }

// Nothing is listed twice.
pub spec fn are_distinct<T: Exact>(items: [T]) -> Bool {
  every a in 0..items.size {
    every b in 0..a { not identical(items[a], items[b]) }
  }
}

pub proof fn all_ascend(ids: [Id]) {
  require is_ascending(ids)
  claim every i in 0..ids.size {
    every j in 0..i { ids[j] < ids[i] }
  }
}

pub proof fn distinct_ids_ascend(ids: List<Id>) {
  // A proof's lists can be any size, but `sorted` is ordinary code, and takes only what Stet allows
  // a real list. So this is no limit of the map's, and every list in its code meets it.
  require ids.size <= 1 << 48
  require are_distinct(ids)
  claim is_ascending(ids.sorted())
}

pub proof fn ascending_lists_once(ids: [Id], id: Id) {
  require is_ascending(ids)
  decreases ids.size
  claim ids.count_of(id) == if ids.has(id) { 1 } else { 0 }

  if ids.size > 0 { ascending_lists_once(ids[..ids.size - 1], id) }
}

pub proof fn same_members_same_order(a: [Id], b: [Id]) {
  require is_ascending(a), is_ascending(b), every id: Id { a.has(id) == b.has(id) }
  decreases a.size
  claim a == b

  all_ascend(a)
  if a.size > 0 and b.size > 0 { same_members_same_order(a[..a.size - 1], b[..b.size - 1]) }
}

// Unlike `max`, this takes a list of any length.
pub spec fn highest(ids: [Id]) -> Id {
  claim if ids.size > 0 {
    ids.has(result) and every id in ids { id <= result }
  }

  last = ids.last() else return Id(0)
  others = highest(ids[..ids.size - 1])
  if ids.size > 1 and others > last { others } else { last }
}
