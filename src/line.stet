// Reads one StatsD line: `name:value|type`, and then perhaps `|@rate`, `|#tags` and `|c:id` in any
// order.
part line_terms

import ./amount { Amount, Rate, full_rate }
import ./tags as tag_list
import ./timer { Timing }

const max_name_size = 200
const max_member_size = 200

// Why a line wasn't accepted. Readers see these names.
pub type Rejection =
  | malformed
  | bad_name
  | bad_type
  | bad_value
  | bad_rate
  | overflow
  | too_many_names
  | too_many_timings
  | too_many_members
  | bad_tags
  | too_many_series

pub type Event =
  | count(value: Amount, rate: Rate)
  | set_gauge(Amount)
  | move_gauge(Amount)
  | time(timing: Timing, rate: Rate)
  | member([u8])

// `tags` is in the printed form, so it's equal just when two lines have the same tags.
pub data Line { name: Str, tags: Text = "", event: Event }

// A name has no spaces or control characters, so it can't forge a line of a reader's reply.
fn parse_name(bytes: [u8]) -> Str? {
  if bytes.is_empty() or bytes.size > max_name_size { return none }
  if not bytes.all(byte => '!' <= byte <= '~' and byte != '|') { return none }
  bytes.utf8()
}

// The fields that may follow the type, without their `@` and `#`. A container's id is ignored.
data Extras { rate: [u8]? = none, tags: [u8]? = none, has_container: Bool = false }

fn split_extras(bytes: [u8]) -> Extras fails Rejection {
  spec fields = bytes.parts('|')
  claim succeeds == are_extras(fields)
  claim if succeeds { result.are_those_in(fields) }
  claim if fails reason { reason == :malformed }

  var extras = Extras {}
  spec var done = 0
  for field in bytes.split('|') {
    invariant 0 <= done <= fields.size and _rest.remaining() == fields[done..]
    invariant are_extras(fields[..done]) and extras.are_those_in(fields[..done])

    spec done += 1
    if field.strip_prefix("@") is some(rate) and extras.rate is none {
      extras.rate = rate
    } else if field.strip_prefix("#") is some(tags) and extras.tags is none {
      extras.tags = tags
    } else if field.starts_with("c:") and not extras.has_container {
      extras.has_container = true
    } else {
      fail :malformed
    }
  }

  extras
}

fn parse_rate(field: [u8]?) -> Rate fails Rejection {
  amount.parse_rate(field else return full_rate) else fail :bad_rate
}

fn parse_tags(field: [u8]?) -> Text fails Rejection {
  tag_list.parse(field else return "") else fail :bad_tags
}

fn parse_amount(value: [u8]) -> Amount fails Rejection { amount.parse(value) else fail :bad_value }

fn has_sign(value: [u8]) -> Bool { value.starts_with("+") or value.starts_with("-") }

// Clients may put a rate on any line, but it only matters to counters and timers.
fn parse_event(kind: [u8], value: [u8], rate: Rate) -> Event fails Rejection {
  match kind {
    "c" => :count(parse_amount(value), rate)
    "g" if has_sign(value) => :move_gauge(parse_amount(value))
    "g" => :set_gauge(parse_amount(value))
    "ms" | "h" | "d" => :time(Timing.of(parse_amount(value)) else fail :bad_value, rate)
    "s" => if 1 <= value.size <= max_member_size { :member(value) } else { fail :bad_value }
    else => fail :bad_type
  }
}

pub fn parse(bytes: [u8]) -> Line fails Rejection {
  // It accepts the good lines and no others, and reads each as what it stands for.
  claim if succeeds { spells(bytes, result) }
  claim every input: Line {
    if spells(bytes, input) { succeeds and result == input }
  }

  claim if fails reason { has_fault(bytes, reason) }

  (name_field, after_name) = bytes.cut(':')
  (value, after_value) = (after_name else fail :malformed).cut('|')
  (kind, after_kind) = (after_value else fail :malformed).cut('|')
  name = parse_name(name_field) else fail :bad_name
  extras = if after_kind is some(rest) { split_extras(rest) } else { Extras {} }
  event = parse_event(kind, value, parse_rate(extras.rate))
  Line { name, tags: parse_tags(extras.tags), event }
}
