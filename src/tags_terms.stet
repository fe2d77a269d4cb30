// What a list of tags stands for, as README.md gives it. None of this runs, and it shares no helper
// or limit with the parser.
part of tags

pub spec fn has_tag(list: [u8], tag: [u8]) -> Bool { tag.size > 0 and list.parts(',').has(tag) }

pub spec fn have_same_tags(list: [u8], other: [u8]) -> Bool {
  every tag in list.parts(',') { tag.size == 0 or has_tag(other, tag) }
    and every tag in other.parts(',') { tag.size == 0 or has_tag(list, tag) }
}

// Whether no tag is empty, and each comes after the one before it.
spec fn is_in_order(printed: [u8]) -> Bool {
  tags = printed.parts(',')
  printed.size == 0
    or (every tag in tags { tag.size > 0 }) and tags.strictly_sorted((a, b) => a < b)
}

// Whether the list is a good one, and this is how its tags are printed.
pub spec fn prints_as(list: [u8], printed: [u8]) -> Bool {
  opaque
  (every byte in list { '!' <= byte <= '~' and byte != '|' })
    and have_same_tags(list, printed)
    and is_in_order(printed)
    and printed.size <= 400
}
