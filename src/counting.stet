// Lemmas that compare lists and sets by their members.

pub proof fn subset_size<K: Key>(part: SpecSet<K>, whole: SpecSet<K>) {
  require whole.has_all(part)
  claim part.size() <= whole.size()
  claim (part.size() == whole.size()) == part.has_all(whole)

  pigeonhole(part.keys(), key => key, whole.keys())
}

pub proof fn same_size<K: Key>(a: SpecSet<K>, b: SpecSet<K>) {
  require a.has_all(b), b.has_all(a)
  claim a.size() == b.size()
}

pub proof fn list_size<K: Key>(list: [K], set: SpecSet<K>) {
  require list.all_distinct(key => key)
  require every key in list { set.has(key) }, every key in set.keys() { list.has(key) }
  claim list.size == set.size()

  pigeonhole(list, key => key, set.keys())
  pigeonhole(set.keys(), key => key, list)
}

pub proof fn set_size<K: Key>(real: Set<K>, set: SpecSet<K>) {
  require every key in real { set.has(key) }, every key in set.keys() { real.has(key) }
  claim real.size == set.size()
}

pub proof fn key_count<K: Key, V: Key>(map: Map<K, V>, test: fn(K, V) -> Bool, set: SpecSet<K>) {
  require every key, value in map { test(key, value) == set.has(key) }
  require every key in set.keys() { map.has(key) }
  claim map.entry_list().count(entry => test(entry.key, entry.value)) == set.size()

  list_size(
    map.entry_list().filter(entry => test(entry.key, entry.value)).map(entry => entry.key),
    set,
  )
}

pub proof fn same_items<K: Key>(a: [K], b: [K]) {
  require a.size == b.size, a.all_distinct(item => item), every item in a { b.has(item) }
  claim is_permutation(a, b)

  pigeonhole(a, item => item, b)
}
