// Puts a line's tags in the one form that names their series, whatever their order and repeats.
part tags_terms, tags_lemmas

const max_printed_size = 400

// Returns the tags of a list with commas between, as they're printed: once each, in byte order.
// Returns none if one has a character that could forge a line of a reply, or if they're too long.
pub fn parse(list: [u8]) -> Text? {
  claim if result is some(printed) { prints_as(list, printed.bytes) }
  claim every printed: Text {
    if prints_as(list, printed.bytes) { result == printed }
  }

  if not list.all(byte => '!' <= byte <= '~' and byte != '|') { return none }
  var tags = list.split(',').filter(tag => not tag.is_empty())
  tags.sort()
  tags.dedup()
  joined = tags.join(",")
  proof prints_only_as(list, tags)
  if joined.size > max_printed_size { return none }
  joined.into_text()
}
