// Which connections are taken for HTTP or TLS, and so get no reply.
import server/scenarios { wait, write_bytes }
import ./helpers { ask, expect_bad_command, fire, undated, with_server }

with scenarios

const tls_hello: [u8; 10] = [0x16, 0x03, 0x01, 0x00, 0x05, 0x01, 0x00, 0x0a, 0x01, 0x03]

type Capital = u8 where 'A' <= it <= 'Z'
type Method = List<Capital> where not it.is_empty()
type Padding = Int where 0 <= it <= 2000

test "an HTTP request gets no reply, even with a command in its body" {
  with_server(() => {
    request = "POST / HTTP/1.1\r\nHost: a\r\n\r\nrejected\n"
    (sent, expected) = each((request, ""), ("recent\n" + request, "end\nerror bad command\n"))
    reply = write_bytes("browser", sent, 1s)
    expect reply.bytes() == expected and reply.is_closed()
  })
}

test "a long HTTP request gets no reply, and nor does a TLS hello with an LF in it" {
  with_server(() => {
    long_request = "GET /{"a".repeat(900)} HTTP/1.1\r\n"
    long_method = "{"A".repeat(each(859, 860, 4095, 100_000))} /"
    sent = each(long_request.bytes, long_method.bytes, tls_hello[..])
    reply = write_bytes("browser", sent, 1s)
    expect reply.bytes().is_empty() and reply.is_closed()
  })
}

test "an HTTP request gets no reply, even if it doesn't begin with capitals and a path" {
  with_server(() => {
    reply = write_bytes("browser", "{each("OPTIONS *", "get /")} HTTP/1.1\r\n", 1s)
    expect reply.bytes().is_empty() and reply.is_closed()
  })
}

test "no connection that begins as HTTP or TLS is answered, however it goes on or is split" (
  method: Method?,
  padding: Padding,
  rest: [u8],
  split: u8,
) {
  start = if method is some(letters) { concat([letters, " /"]) } else { copy tls_hello[..2] }
  sent = concat([start, "a".repeat(padding), rest, each("", "\nrejected\n")])
  at = Int(split) % start.size
  with_server(() => {
    early = write_bytes("browser", sent[..at], 1s)
    expect early.bytes().is_empty() and not early.is_closed()
    reply = write_bytes("browser", sent[at..], 1s)
    expect reply.bytes().is_empty() and reply.is_closed()
  })
}

test "an HTTP method may pause for 100 ms after 900 bytes, or for a second after 800" {
  with_server(() => {
    (size, pause) = each((900, 100ms), (800, 1s))
    early = write_bytes("browser", "A".repeat(size), pause)
    expect early.bytes().is_empty() and not early.is_closed()
    reply = write_bytes("browser", " /", 1s)
    expect reply.bytes().is_empty() and reply.is_closed()
  })
}

test "900 capitals and a pause of 400 ms are a bad command" {
  with_server(() => {
    reply = write_bytes("browser", "A".repeat(900), 400ms)
    expect reply.bytes() == "error bad command\n" and reply.is_closed()
  })
}

test "capitals or a long line that don't begin an HTTP request are a bad command" {
  expect_bad_command(each("RECENT 1", "a".repeat(900), " /", "Get /", "GET  /"))
  expect_bad_command("A".repeat(each(900, 100_000)) + each("", " x"))
}

test "only a first line that doesn't begin with `recent` is taken for an HTTP request" {
  with_server(() => {
    (sent, expected) = each(
      ("rejected a HTTP/1.1\n", ""),
      ("recent x HTTP/1.1\n", "error bad command\n"),
      ("recent 0\nOPTIONS * HTTP/1.1\n", "end\nerror bad command\n"),
    )
    reply = write_bytes("browser", sent, 1s)
    expect reply.bytes() == expected and reply.is_closed()
  })
}

test "a first command is answered even if its prefix makes it look like HTTP" {
  with_server(() => {
    fire("HTTP/1.1.hits:1|c")
    wait(10s)
    expect undated(ask("recent 1 {each("HTTP/", "HTTP/1.1", "HTTP/1.1\r")}"))
      == ["interval 0 accepted=1 rejected=0", "counter HTTP/1.1.hits 1", "end"]
  })
}

test "a first command is answered even if its white space makes it look like HTTP" {
  with_server(() => {
    expect ask(each("\trecent 1 HTTP/1.1", "recent\t1  HTTP/1.1", " recent\t1 HTTP/")) == "end\n"
  })
}
