import tasks
import server/scenarios { run_command, udp_listen_at, write_bytes }
import ./main
import ./scene { key_of, signature }

with scenarios

test "the client prints the server's answer, and its exit code says whether that was a yes" {
  scenarios.run(main.main, settings: scene.settings, () => {
    for (words, code, start) in [
      ("BADGE 11 Ann", 0, "OK\n"),
      ("LIST badges", 0, "OK\n11 Ann working\n"),
      ("--as keypad CHECK 1", 0, "ADMIT"),
      ("--as keypad CHECK 11", 1, "REFUSE"),
      ("--as staff REVOKE 11", 1, "ERR forbidden"),
    ] {
      result = run_command("send --to 127.0.0.1:8090 {words}")
      expect result.exit_code == code and result.stdout.starts_with(start)
    }

    expect run_command("send --to 127.0.0.1:8090 {"x".repeat(1_200)}").exit_code == 2
    expect run_command("OWNER_KEY={key_of("wrong")} send --to 127.0.0.1:8090 LIST badges").exit_code
      == 1
  })
}

// Plays the server: sends a datagram unless it's empty, and returns the next one's words.
fn exchange(datagram: Str) -> List<Text> {
  write_bytes("server", datagram, 2s).bytes().utf8_lossy().words().map(word => Text(word))
}

fn reply_to(request_signature: Str, answer: Str) -> Text {
  "{signature(key_of("owner"), "{request_signature} {answer}")} {answer}"
}

test "the client repeats a request unchanged, ignores a forged reply, and corrects its clock" {
  scenarios.run(main.main, autostart: false, settings: scene.settings, () => {
    udp_listen_at("server", 9000)
    (result, _) = tasks.all(
      () => run_command("send --to 127.0.0.1:9000 REVOKE 11"),
      () => {
        first = exchange("")
        expect exchange("") == first
        expect exchange(reply_to("another-request", "OK")) == first

        corrected = exchange(reply_to(first[0], "CLOCK 12345"))
        expect corrected[1..] == ["owner", first[2], "12345", "REVOKE", "11"]
        _ = exchange(reply_to(corrected[0], "OK"))
      },
    )
    expect result.exit_code == 0 and result.stdout == "OK\n"
  })
}
