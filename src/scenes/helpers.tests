// What the scenes share. A scene runs the real main on a simulated network and clock, so a wait
// takes no time and a race can be repeated.
import server/scenarios { udp_connect_to, write_bytes }
import ../main

pub const addresses = "--udp 127.0.0.1:8125 --tcp 127.0.0.1:8090"

pub fn with_server(options: Str = "", scenario: fn()) {
  scenarios.run(main.main, settings: "{addresses} {options}".words().list(), scenario)
}

// Sends one datagram, which is never answered.
pub fn fire(datagram: [u8], application: Str = "app") {
  udp_connect_to(application, 8125)
  expect write_bytes(application, datagram, 1ms).bytes().is_empty()
}

// Takes every gauge's place, so that each report is about 10.45 MB.
pub fn fire_large_gauges() {
  for batch in 0..200 {
    fire(List.filled_by(250, i => "{(batch * 250 + i).zero_pad(200)}:1|g").join("\n"))
  }
}

// Sends a command on a connection that stays open, and returns the reply.
pub fn ask(command: Str, reader: Str = "reader") -> Text {
  write_bytes(reader, "{command}\n", 1s).bytes().utf8_lossy()
}

// A scene's clock starts on 1 March of this year. A date in any other is wrong, and so is left in.
const scene_year = 2027

fn is_date(word: Str) -> Bool {
  word.starts_with("start={scene_year}-") or word.starts_with("end={scene_year}-")
}

// Returns the lines of a reply, with the dates left out of its headings.
pub fn undated(reply: Str) -> List<Text> {
  reply.lines().map(text => text.words().filter(word => not is_date(word)).join(" "))
}

// The lines of the latest report, without its heading.
pub fn latest_metrics() -> List<Text> {
  lines = undated(ask("recent"))
  copy lines[1..lines.size - 1]
}

// Starts a server, which has to refuse the command and answer nothing after it.
pub fn expect_bad_command(command: [u8]) {
  with_server(() => {
    reply = write_bytes("reader", concat([command, "\nrejected\n"]), 1s)
    expect reply.bytes() == "error bad command\n"
    expect reply.is_closed()
  })
}
