// The lemmas behind the proof of parse, and the rule that it's for.
part of tags

proof fn join_splits_back(tags: [[u8]]) {
  require tags.size > 0, every tag in tags { not tag.has(',') }
  decreases tags.size
  claim tags.join(",").parts(',') == tags

  if tags.size > 1 { join_splits_back(tags[..tags.size - 1]) }
}

// There's only one way to put the same tags in order.
proof fn one_order(printed: [u8], other: [u8]) {
  require is_in_order(printed), is_in_order(other), have_same_tags(printed, other)
  claim printed == other

  if printed.size > 0 and other.size > 0 {
    same_members_sorted(printed.parts(','), other.parts(','), (a, b) => a < b)
    parts_rejoin(printed, printed.parts(','), ",")
    parts_rejoin(other, other.parts(','), ",")
  }
}

proof fn prints_only_as(list: [u8], tags: [[u8]]) {
  require tags.strictly_sorted((a, b) => a < b)
  require every tag in tags { has_tag(list, tag) }
  require every tag in list.parts(',') { tag.size == 0 or tags.has(tag) }

  spec joined = tags.join(",")
  claim is_in_order(joined) and have_same_tags(list, joined)
  claim every printed: Text {
    if prints_as(list, printed.bytes) { printed.bytes == joined }
  }

  if tags.size > 0 { join_splits_back(tags) }
  prove is_in_order(joined) and have_same_tags(list, joined)
  prove every printed: Text {
    if prints_as(list, printed.bytes) { printed.bytes == joined }
  } by {
    one_order(printed.bytes, joined)
  }
}

// Two lists are printed alike just when they have the same tags, in any order.
pub proof fn same_tags_print_alike(list: [u8], printed: [u8], other: [u8], other_printed: [u8]) {
  require prints_as(list, printed), prints_as(other, other_printed)
  claim (printed == other_printed) == have_same_tags(list, other)

  if have_same_tags(list, other) { one_order(printed, other_printed) }
}
