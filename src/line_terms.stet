// The grammar of a good line, as README.md gives it. None of this runs, and it shares no helper or
// limit with the parser, so that one slip can't change both.
part of line

pub spec fn is_name(name: [u8]) -> Bool {
  1 <= name.size <= 200
    and every byte in name { '!' <= byte <= '~' and byte != '|' and byte != ':' }
}

// Whether a line with this VALUE, TYPE and RATE stands for the event.
spec fn means(value: [u8], kind: [u8], rate: Int, event: Event) -> Bool {
  is_signed = value.size > 0 and value[0] is '+' | '-'
  match event {
    :count(number, sampled) =>
      kind == "c" and amount.written_amount(value) == number and sampled == rate
    :set_gauge(level) => kind == "g" and not is_signed and amount.written_amount(value) == level
    :move_gauge(change) => kind == "g" and is_signed and amount.written_amount(value) == change
    :time(timing, sampled) =>
      kind is "ms" | "h" | "d" and amount.written_amount(value) == timing and sampled == rate
    :member(member) => kind == "s" and 1 <= value.size <= 200 and member == value
  }
}

// Whether the bytes are `NAME:VALUE|TYPE` or `NAME:VALUE|TYPE|@RATE`, and stand for this line.
pub spec fn spells(bytes: [u8], input: Line) -> Bool {
  name = input.name.bytes
  if not is_name(name) or not bytes.starts_with(name + [':']) { return false }
  match bytes[name.size + 1..].parts('|') {
    [value, kind] => means(value, kind, full_rate, input.event)
    [value, kind, last] => last.starts_with("@")
      and amount.written_rate(last[1..]) is some(rate)
      and means(value, kind, rate, input.event)
    else => false
  }
}

// Whether the line has the fault that this reason names. It may have others too.
pub spec fn has_fault(bytes: [u8], reason: Rejection) -> Bool {
  colon = bytes.find(':') else return reason == :malformed
  fields = bytes[colon + 1..].parts('|')
  is_known_type = fields.size >= 2 and fields[1] is "c" | "g" | "ms" | "h" | "d" | "s"
  has_rate = fields.size == 3 and fields[2].starts_with("@")
  match reason {
    :malformed => fields.size != 2 and not has_rate
    :bad_name => not is_name(bytes[..colon])
    :bad_type => fields.size >= 2 and not is_known_type
    :bad_value => is_known_type
      and every event: Event { not means(fields[0], fields[1], full_rate, event) }
    :bad_rate => has_rate and amount.written_rate(fields[2][1..]) is none
    :overflow | :too_many_names | :too_many_timings | :too_many_members => false
  }
}
