import ./amount { one }

expect parse("web.hits:3|c") == Line { name: "web.hits", event: :count(3 * one, full_rate) }
expect parse("web.hits:-0.5|c|@0.1").event == :count(-one / 2, full_rate / 10)

test "a line needs a name, a value and a type" {
  expect parse(each("hits", "hits:1", "hits|c", "hits|c:1")) fails :malformed
  expect parse(each("hits:1|", "hits:1|C", "hits:1|c ", "hits:1|hd")) fails :bad_type
  expect parse(each("hits:|c", "hits:one|c", "hits: 1|c", "hits:1:2|c")) fails :bad_value
}

test "a name is 1 to 200 visible ASCII characters" {
  name = each("a", "GET/users,region=eu", "n".repeat(200))
  expect parse("{name}:1|c").name == name
}

test "a name that's empty, too long or has a forbidden character is rejected" {
  name = each("", "a b", "a\tb", "a\rb", "a|b", "café", "n".repeat(201))
  expect parse("{name}:1|c") fails :bad_name
}

test "only a rate, tags and a container's id may follow the type" {
  expect parse(each("hits:1|c|@", "hits:1|c|@0", "hits:1|c|@2")) fails :bad_rate
  expect parse(
    each("hits:1|c|", "hits:1|c|0.1", "hits:1|c|e:abc", "hits:1|c|@1|@1")
  ) fails :malformed
  expect parse(
    "hits:1|c|{each("#a|#b", "#|#", "#a|", "|#a", "#a|e:abc", "@1|#a|@1", "#a|@1|#a", "#a|@1|")}"
  ) fails :malformed
}

test "a rate and tags may come in either order" {
  expected = Line { name: "hits", tags: "a,b:1", event: :count(one, full_rate / 2) }
  expect parse("hits:1|c|{each("@0.5|#b:1,a", "#a,b:1|@0.5")}") == expected
  expect parse("hits:1|c|{each("#", "#,", "#|@1")}") == parse("hits:1|c")
  expect parse("hits:1|c|#@0.5")
    == Line { name: "hits", tags: "@0.5", event: :count(one, full_rate) }
}

test "a line may have one container's id, which changes nothing" {
  (before, after) = each(("", ""), ("|#a", "|@0.5"), ("", "|@0.5|#a"), ("|#a|@0.5", ""))
  with_id = "hits:1|c{before}|c:{each("", "83c0a99c", "@0.1", "#b", "é x")}{after}"
  expect parse(with_id) == parse("hits:1|c{before}{after}")
  expect parse("{with_id}|{each("c:", "c:x", "c", "C:x", "")}") fails :malformed
}

test "a line is rejected for its tags only if the rest of it is good" {
  expect parse("{each("a:1|c", "a:1|g", "a:1|ms", "a:1|h", "a:1|s|@1")}|#x y") fails :bad_tags
  expect parse("a:1|c|#x y|#z") fails :malformed
  expect parse("a b:1|c|#x y") fails :bad_name
  expect parse("a:1|q|#x y") fails :bad_type
  expect parse("a:x|c|#x y") fails :bad_value
  expect parse("a:1|c|#x y|@2") fails :bad_rate
}

test "a sign moves a gauge, and a bare number sets it" {
  expect parse(each("depth:4|g", "depth:4|g|@0.1", "depth:40e-1|g")).event == :set_gauge(4 * one)
  expect parse("depth:+4|g").event == :move_gauge(4 * one)
  expect parse("depth:-4|g").event == :move_gauge(-4 * one)
}

test "a set's member is 1 to 200 bytes" {
  member = each("ann", "::1", "José Díaz", "m".repeat(200))
  expect parse("users:{member}|s").event == :member(member.bytes)
  expect parse(each("users:|s", "users:{"m".repeat(201)}|s")) fails :bad_value
}

test "a timing is from 0 to 10^12 ms" {
  expect parse("db:1.5|ms|@0.5").event == :time(1_500_000, full_rate / 2)
  expect parse(each("db:0|ms", "db:1e12|ms")).event is :time(_, _)
  expect parse(each("db:-1|ms", "db:1000000000001|ms", "db:1e20|ms")) fails :bad_value
}

test "the types h and d are read just as ms is" {
  kind = each("h", "d")
  expect parse("db:1.5|{kind}|@0.5") == parse("db:1.5|ms|@0.5")
  expect parse("db:{each("-1", "1000000000001")}|{kind}") fails :bad_value
}

test "a rate has to be valid on every type, even where it changes nothing" {
  start = each("hits:1|c", "depth:4|g", "depth:+4|g", "db:1|ms", "users:ann|s")
  expect parse("{start}|@0.5") succeeds
  expect parse("{start}|@{each("", "0", "2", "-0.5", "x")}") fails :bad_rate
  expect parse("{start}|{each("", "0.5", "a:b", "@1|a:b")}") fails :malformed
}
