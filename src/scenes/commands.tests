// How a command is written, and which lines are bad commands.
import server/scenarios { wait, write_bytes }
import ./helpers { ask, expect_bad_command, fire, undated, with_server }

with scenarios

test "commands that arrive together are answered in order" {
  with_server(() => {
    fire("hits:1|c")
    wait(10s)
    expect ask("recent\r\nrejected\nrecent 0") == ask("recent") + ask("rejected") + "end\n"
  })
}

test "any run of white space separates a command's words" {
  with_server(() => {
    fire("hits:1|c\nother:1|c")
    wait(10s)
    expect undated(ask("\trecent\t1  hits "))
      == ["interval 0 accepted=2 rejected=0", "counter hits 1", "end"]
  })
}

test "a reader may ask for everything with its language's largest number" {
  with_server(() => {
    wait(25s)
    expect undated(ask("recent {each("9223372036854775807", "18446744073709551615")}"))
      == ["interval 0 accepted=0 rejected=0", "interval 1 accepted=0 rejected=0", "end"]
  })
}

test "a bad command closes the connection" {
  expect_bad_command(each("", "hits:1|c", "recent -1", "recent 1 2 3", "x".repeat(300)))
}

test "a bad prefix, a further word, or a prefix without a count closes the connection" {
  expect_bad_command(
    "recent 1 {each("é", "HTTP/é", "a\u{7f}", "\u{0}", "n".repeat(603), "hits db")}"
  )
  expect_bad_command(concat(["recent 1 ", [0xff]]))
  expect_bad_command(each("recent hits", "recent -1 hits", "recent hits 1", "rejected hits"))
}

test "a command may have 256 bytes, or 859 with a prefix" {
  (command, limit) =
    each(("recent", 256), ("recent 1", 256), ("rejected", 256), ("recent 1 a", 859))
  with_server(() => { expect ask(command.pad_end(limit)).ends_with("end\n") })
  expect_bad_command(command.pad_end(limit + 1))
}

test "a command that never ends is cut off" {
  with_server(() => {
    reply = write_bytes("reader", each("recent" + " ".repeat(900), "A".repeat(900)), 1s)
    expect reply.bytes() == "error bad command\n"
    expect reply.is_closed()
  })
}
