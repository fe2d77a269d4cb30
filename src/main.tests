// Starting and stopping the server. The scenes on every other subject are in scenes/.
import server/scenarios { checkpoint, run_command, send_sigterm, write_bytes }
import ./scenes/helpers { addresses, ask, with_server }

with scenarios

test "an option that's out of range is refused" {
  scenarios.run(main, autostart: false, () => {
    option = each(
      "--interval 0s",
      "--interval 2h",
      "--keep 0",
      "--forget-after 0",
      "--forget-after 100001",
      "--forget-after 10s",
      "--forget-after 1.5",
      "--forget-after=",
    )
    expect run_command("{addresses} {option}").exit_code == 2
  })
}

test "a second server exits if either of its ports is taken" {
  with_server(() => {
    (udp, tcp) = each((8125, 8091), (8126, 8090))
    expect run_command("--udp 127.0.0.1:{udp} --tcp 127.0.0.1:{tcp}").exit_code == 1
  })
}

test "a shutdown doesn't wait for an idle reader" {
  with_server(() => {
    expect ask("rejected").ends_with("end\n")
    expect not write_bytes("new reader", "", 1s).is_closed()
    since = checkpoint()
    send_sigterm()
    expect since.exit_codes() == [0]
    expect checkpoint().at - since.at < 1000
  })
}
