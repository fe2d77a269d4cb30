// The grammar of a good line, as README.md gives it. None of this runs, and it shares no helper or
// limit with the parser, so that one slip can't change both.
part of line

pub spec fn is_name(name: [u8]) -> Bool {
  1 <= name.size <= 200
    and every byte in name { '!' <= byte <= '~' and byte != '|' and byte != ':' }
}

// Whether a line with this VALUE, TYPE and RATE stands for the event.
spec fn means(value: [u8], kind: [u8], rate: Int, event: Event) -> Bool {
  is_signed = value.size > 0 and value[0] is '+' | '-'
  match event {
    :count(number, sampled) =>
      kind == "c" and amount.written_amount(value) == number and sampled == rate
    :set_gauge(level) => kind == "g" and not is_signed and amount.written_amount(value) == level
    :move_gauge(change) => kind == "g" and is_signed and amount.written_amount(value) == change
    :time(timing, sampled) =>
      kind is "ms" | "h" | "d" and amount.written_amount(value) == timing and sampled == rate
    :member(member) => kind == "s" and 1 <= value.size <= 200 and member == value
  }
}

spec fn are_extras(fields: [[u8]]) -> Bool {
  (every field in fields {
    field.starts_with("@") or field.starts_with("#") or field.starts_with("c:")
  })
    and fields.count(field => field.starts_with("@")) <= 1
    and fields.count(field => field.starts_with("#")) <= 1
    and fields.count(field => field.starts_with("c:")) <= 1
}

// Whether the fields are VALUE and TYPE, and then at most one rate, one list of tags and one
// container's id.
spec fn is_well_formed(fields: [[u8]]) -> Bool { fields.size >= 2 and are_extras(fields[2..]) }

// What follows this mark, in the first of the extras that starts with it.
spec fn marked_extra(extras: [[u8]], mark: u8) -> [u8]? {
  at = try extras.find_where(field => field.first() == mark)
  extras[at][1..]
}

spec fn marked(fields: [[u8]], mark: u8) -> [u8]? {
  if fields.size > 2 { marked_extra(fields[2..], mark) } else { none }
}

spec fn Extras.are_those_in(self, fields: [[u8]]) -> Bool {
  @rate == marked_extra(fields, '@')
    and @tags == marked_extra(fields, '#')
    and @has_container == fields.any(field => field.starts_with("c:"))
}

spec fn rate_in(fields: [[u8]]) -> Int? {
  if marked(fields, '@') is some(rate) { amount.written_rate(rate) } else { full_rate }
}

// Whether the bytes are `NAME:VALUE|TYPE`, perhaps with `|@RATE`, `|#TAGS` and `|c:ID`, and stand
// for this line. ID has no part in what it stands for.
pub spec fn spells(bytes: [u8], input: Line) -> Bool {
  name = input.name.bytes
  if not is_name(name) or not bytes.starts_with(name + [':']) { return false }
  fields = bytes[name.size + 1..].parts('|')
  is_well_formed(fields)
    and rate_in(fields) is some(rate)
    and means(fields[0], fields[1], rate, input.event)
    and if marked(fields, '#') is some(list) {
      tag_list.prints_as(list, input.tags.bytes)
    } else {
      input.tags.is_empty()
    }
}

// Whether the line has the fault that this reason names. It may have others too.
pub spec fn has_fault(bytes: [u8], reason: Rejection) -> Bool {
  colon = bytes.find(':') else return reason == :malformed
  fields = bytes[colon + 1..].parts('|')
  is_known_type = fields.size >= 2 and fields[1] is "c" | "g" | "ms" | "h" | "d" | "s"
  match reason {
    :malformed => not is_well_formed(fields)
    :bad_name => not is_name(bytes[..colon])
    :bad_type => fields.size >= 2 and not is_known_type
    :bad_value => is_known_type
      and every event: Event { not means(fields[0], fields[1], full_rate, event) }
    :bad_rate => is_well_formed(fields) and rate_in(fields) is none
    :bad_tags => is_well_formed(fields)
      and marked(fields, '#') is some(list)
      and every printed: Text { not tag_list.prints_as(list, printed.bytes) }
    :overflow | :too_many_names | :too_many_timings | :too_many_members | :too_many_series => false
  }
}
