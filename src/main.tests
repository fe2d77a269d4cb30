// These tests run the real main on a simulated network and clock, so a wait takes no time and a
// race can be repeated.
import server/scenarios { checkpoint, send_sigterm, udp_connect_to, write_bytes }

with scenarios

fn with_server(scenario: fn()) {
  scenarios.run(main, settings: ["--udp", "127.0.0.1:8125", "--tcp", "127.0.0.1:8090"], scenario)
}

// Sends one datagram, which is never answered.
fn fire(datagram: [u8], application: Str = "app") {
  udp_connect_to(application, 8125)
  expect write_bytes(application, datagram, 1ms).bytes().is_empty()
}

// Sends a command on a connection that stays open, and returns the reply.
fn ask(command: Str, reader: Str = "reader") -> Text {
  write_bytes(reader, "{command}\n", 1s).bytes().utf8_lossy()
}

test "the tally has each line of a partly bad datagram" {
  with_server(() => {
    fire("hits:1|c\nnonsense\n\nhits:2|c\r\nhits:x|c\nhits:y|c\n")
    fire(concat([[0xff], ":1|c\nhits:1|q\nhits:3|c"]))
    expect ask("rejected") == """
      lines accepted=3 rejected=5
      rejected malformed 1
      rejected bad_name 1
      rejected bad_type 1
      rejected bad_value 2
      rejected bad_rate 0
      rejected overflow 0
      end

      """
  })
}

test "a bad command closes the connection" {
  with_server(() => {
    reply = write_bytes("reader", "{each("", "hits:1|c", "x".repeat(300))}\nrejected\n", 1s)
    expect reply.bytes() == "error bad command\n"
    expect reply.is_closed()
  })
}

test "a shutdown doesn't wait for an idle reader" {
  with_server(() => {
    expect ask("rejected").ends_with("end\n")
    since = checkpoint()
    send_sigterm()
    expect since.exit_codes() == [0]
    expect checkpoint().at - since.at < 1000
  })
}
