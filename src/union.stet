// Merges sorted pools into one that has each of their entries once.
part proofs/union

import ./tables { Row, Table, have_same_layout, is_rectangular, precedes, rises }

// The first entry of one source that hasn't been merged yet. Its text is at hand, since that
// decides most comparisons.
type Head { source: Size, table: read Table, row: Size, text: [u8] }
  claim is_rectangular(@table) and @row < @table.size() and @text == @table.texts.text(@row)

pub spec fn can_merge(sources: [Table], merged: Table) -> Bool {
  every source in sources {
    is_rectangular(source) and rises(source) and source.columns.size == merged.columns.size
  }
}

// Whether the first rows of `source` are in `merged`, at these places.
pub spec fn is_placed(source: Table, merged: Table, places: [u32]) -> Bool {
  every row, place in places {
    place < merged.size() and merged.row(place) == source.row(row)
  }
}

pub spec fn has_origin(translations: [List<u32>], place: Int) -> Bool {
  any places in translations {
    any each in places { each == place }
  }
}

// Fills `merged`, and returns for each source the new index of each of its entries.
pub fn merge_pool(sources: [Table], edit merged: Table) -> List<List<u32>> {
  proved require can_merge(sources, merged) and is_rectangular(merged) and merged.size() == 0
  claim have_same_layout(merged, old merged) and is_rectangular(merged) and rises(merged)
  claim result.size == sources.size and every i, source in sources {
    result[i].size == source.size() and is_placed(source, merged, result[i])
  }

  claim every place in 0..merged.size() { has_origin(result, place) }

  var translations = List.filled(sources.size, List<u32>()), heads = Heap<Head>()
  for source in 0..sources.size {
    invariant is_queue(sources, heads.items())
    invariant every i in 0..sources.size {
      count_from(heads.items(), i) == Int(i < source and sources[i].size() > 0)
    }

    invariant every head in heads.items() { head.row == 0 }

    if sources[source].size() > 0 { add_head(sources, edit heads, source) }
  }

  loop {
    invariant have_same_layout(merged, old merged) and is_rectangular(merged) and rises(merged)
    invariant is_queue(sources, heads.items()) and are_next(sources, heads.items(), translations)
    invariant every i, source in sources { is_placed(source, merged, translations[i]) }
    invariant every place in 0..merged.size() { has_origin(translations, place) }
    invariant merged.size() == 0 or none_precedes(heads.items(), merged.row(merged.size() - 1))

    Head { source, row, .. } = heads.peek() else return translations
    spec (had_heads, had_translations) = (heads.items(), translations)
    prove had_heads[0].source == source
      and had_heads[0].row == row
      and is_head(sources, had_heads[0])
    add_once(edit merged, sources[source], row)
    translations[source].push(u32(merged.size() - 1))
    advance(sources, edit heads, source, row)
    proof next_after_advancing(sources, had_heads, heads.items(), had_translations, translations)
    proof origins_are_kept(had_translations, translations, source, merged.size() - 1)
  }
}

inline fn add_once(edit merged: Table, from: Table, row: Size) {
  spec had = (old merged).size()
  proved require is_rectangular(merged)
    and is_rectangular(from)
    and merged.columns.size == from.columns.size
  proved require rises(merged) and (had == 0 or not precedes(from.row(row), merged.row(had - 1)))
  claim have_same_layout(merged, old merged) and is_rectangular(merged) and rises(merged)
  claim had <= merged.size() <= had + 1 and merged.size() > 0
  claim every earlier in 0..had { merged.row(earlier) == (old merged).row(earlier) }
  claim merged.row(merged.size() - 1) == from.row(row)

  if merged.size() > 0 and tables.compare(merged, merged.size() - 1, from, row) is :same { return }
  prove every earlier in 0..had { precedes(merged.row(earlier), from.row(row)) } by {
    tables.precedes_is_transitive(merged.row(earlier), merged.row(had - 1), from.row(row))
  }

  merged.push_row(from, row)
}

fn add_head(sources: [Table], edit heads: Heap<Head>, source: Size) {
  from sources

  proved require are_comparable(sources) and is_queue(sources, heads.items())
  claim is_queue(sources, heads.items())
  claim every i in 0..sources.size {
    count_from(heads.items(), i) == count_from((old heads).items(), i) + Int(i == source)
  }

  claim every head in heads.items() { head.row == 0 or (old heads).items().has(head) }

  head = Head { source, table: sources[source], row: 0, text: sources[source].texts.at(0) }
  proof heads_are_ordered(sources, heads.items() + [head])
  heads.push(head, comes_first)
}

// Replaces the first head by the next entry of its source, if it has one.
inline fn advance(sources: [Table], edit heads: Heap<Head>, source: Size, row: Size) {
  from sources

  proved require are_comparable(sources) and is_queue(sources, heads.items())
  proved require heads.items().size > 0
    and heads.items()[0].source == source
    and heads.items()[0].row == row
  claim is_queue(sources, heads.items())
  claim has_advanced(sources, (old heads).items(), heads.items())
  claim none_precedes(heads.items(), sources[source].row(row))

  spec had = heads.items()
  proof heads_are_ordered(sources, had)
  proof first_is_least(sources, had)
  if row + 1 < sources[source].size() {
    head = Head {
      source,
      table: sources[source],
      row: row + 1,
      text: sources[source].texts.at(row + 1),
    }

    proof heads_are_ordered(sources, had.with_item_at(0, head))
    proof tables.precedes_is_strict(sources[source].row(row), sources[source].row(row + 1))
    heads.replace_first(head, comes_first)
  } else {
    heads.pop(comes_first)
  }
}

fn comes_first(a: Head, b: Head) -> Bool {
  require a.table.columns.size == b.table.columns.size
  claim never panics
  claim terminates
  claim result == precedes(row_of(a), row_of(b))

  if a.text != b.text { return a.text < b.text }
  tables.compare(a.table, a.row, b.table, b.row) is :before
}
