import tasks
import server/scenarios { run_command, set_disk_fault, udp_listen_at, wait, write_bytes }
import ./main
import ./scene { key_of, signature, with_server }

with scenarios

test "the client prints the server's answer, and its exit code says whether that was a yes" {
  with_server(() => {
    for (words, code, start) in [
      ("BADGE 11 Ann", 0, "OK\n"),
      ("LIST badges", 0, "OK\n11 Ann working\n"),
      ("--as keypad CHECK 4711", 0, "ADMIT"),
      ("--as keypad CHECK 11", 1, "REFUSE"),
      ("--as staff REVOKE 11", 1, "ERR forbidden"),
    ] {
      result = run_command("send --to 127.0.0.1:8090 {words}")
      expect result.exit_code == code and result.stdout.starts_with(start)
    }

    expect run_command("send --to 127.0.0.1:8090 {"x".repeat(1_200)}").exit_code == 2
    expect run_command("OWNER_KEY={key_of("wrong")} send --to 127.0.0.1:8090 LIST badges").exit_code
      == 1
  })
}

// Plays the server: sends a datagram unless it's empty, and returns the next one's words.
fn exchange(datagram: Str) -> List<Text> {
  write_bytes("server", datagram, 2s).bytes().utf8_lossy().words().map(word => Text(word))
}

fn reply_to(request_signature: Str, answer: Str) -> Text {
  "{signature(key_of("owner"), "{request_signature} {answer}")} {answer}"
}

test "the client repeats a request unchanged, ignores a forged reply, and corrects its clock" {
  scenarios.run(main.main, autostart: false, settings: scene.settings, () => {
    udp_listen_at("server", 9000)
    (result, _) = tasks.all(
      () => run_command("send --to 127.0.0.1:9000 REVOKE 11"),
      () => {
        first = exchange("")
        expect exchange("") == first
        expect exchange(reply_to("another-request", "OK")) == first

        corrected = exchange(reply_to(first[0], "CLOCK 12345"))
        expect corrected[1..] == ["owner", first[2], "12345", "REVOKE", "11"]
        _ = exchange(reply_to(corrected[0], "OK"))
      },
    )
    expect result.exit_code == 0 and result.stdout == "OK\n"
  })
}

// Has the first request answered once, this long after it was sent.
fn send_with_one_reply(delay: Duration, answer: Str) -> scenarios.CommandResult {
  udp_listen_at("server", 9000)
  (result, _) = tasks.all(
    () => run_command("send --to 127.0.0.1:9000 SHIFT Ann mon 09:00 17:00"),
    () => {
      first = exchange("")
      wait(delay - 100ms)  // It takes that long for a scene to hand over a datagram.
      _ = exchange(reply_to(first[0], answer))
    },
  )
  result
}

test "the client prints a reply that comes a second after its request" {
  scenarios.run(main.main, autostart: false, settings: scene.settings, () => {
    result = send_with_one_reply(each(999ms, 1s, 1001ms), "OK 2")
    expect result == scenarios.CommandResult { exit_code: 0, stdout: "OK 2\n" }
  })
}

test "the client prints the door's answer when each sync takes 3 seconds" {
  with_server(() => {
    set_disk_fault(:slow(3s))
    for _ in 0..20 {
      result = run_command("send --to 127.0.0.1:8090 --as keypad CHECK 4711")
      expect result.exit_code == 0 and result.stdout.starts_with("ADMIT")
    }
  })
}

// Every copy before the correction gets its own reply, so CLOCK may come several times.
test "the client prints an answer to any copy of its request, whatever came before it" {
  (corrections, echoes) = (each(0..4), each(0, 9))
  answered = each(0..=corrections)
  (answer, code) = each(("OK 2", 0), ("ERR full", 1))
  scenarios.run(main.main, autostart: false, settings: scene.settings, () => {
    udp_listen_at("server", 9000)
    (result, _) = tasks.all(
      () => run_command("send --to 127.0.0.1:9000 SHIFT Ann mon 09:00 17:00"),
      () => {
        var copies: List<Text> = [exchange("")[0]]
        for i in 0..corrections { copies.push(exchange(reply_to(copies[i], "CLOCK {i}"))[0]) }
        for _ in 0..if corrections > 0 { echoes } else { 0 } {
          _ = write_bytes("server", reply_to(copies[0], "CLOCK 0"), 10ms)
        }

        _ = exchange(reply_to(copies[answered], answer))
      },
    )
    expect result == scenarios.CommandResult { exit_code: code, stdout: "{answer}\n" }
  })
}
