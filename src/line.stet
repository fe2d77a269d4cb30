// Reads one StatsD line, `name:value|type`.

const max_name_size = 200

// Why a line wasn't accepted. Readers see these names.
pub type Rejection = malformed | bad_name | bad_type | bad_value

pub type Event = count(Int)

pub data Line { name: Str, event: Event }

// A name has no spaces or control characters, so it can't forge a line of a reader's reply.
fn parse_name(bytes: [u8]) -> Str? {
  if bytes.is_empty() or bytes.size > max_name_size { return none }
  if not bytes.all(byte => '!' <= byte <= '~' and byte != '|') { return none }
  bytes.utf8()
}

fn parse_event(kind: [u8], value: [u8]) -> Event fails Rejection {
  if kind != "c" { fail :bad_type }
  :count(value.to_int() else fail :bad_value)
}

pub fn parse(bytes: [u8]) -> Line fails Rejection {
  (name_field, after_name) = bytes.cut(':')
  (value, after_value) = (after_name else fail :malformed).cut('|')
  kind = after_value else fail :malformed
  name = parse_name(name_field) else fail :bad_name
  Line { name, event: parse_event(kind, value) }
}
