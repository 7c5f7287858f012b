// These tests run the real main on a simulated network, disk and clock.
import server/scenarios { checkpoint, send_sigterm, set_disk_fault, write_bytes }

with scenarios

const token = "0123456789abcdef0123456789abcdef"
const small_table = "TOWN 八千代町\nDISTRICT 本町 blocks 1-9"

fn with_server(scenario: fn()) {
  scenarios.run(main, settings: ["--listen", "127.0.0.1:8090", "CLERKS=sato:{token}"], scenario)
}

// Sends a request on the named connection, which stays open. Returns the reply, if there is one.
fn send(connection: Str, request: Str) -> Text {
  write_bytes(connection, "{request}\n", 10s).bytes().utf8_lossy().trim_end()
}

fn load(connection: Str, lines: Str) -> Text { send(connection, "LOAD {token}\n{lines}\nEND") }

fn refusal(reason: Str) -> Text { `{"status":"error","reason":"` + reason + `"}` }

fn is_loaded(answer: Str) -> Bool { answer.starts_with(`{"status":"loaded"`) }

test "a clerk is told what was loaded, or which line is wrong" {
  with_server(() => {
    expect load("clerk", "TOWN 八千代町\nDISTRICT 本町 blocks 9-1")
      == `{"status":"bad_table","reason":"bad_blocks","line":2}`
    expect load("clerk", small_table) == `{"status":"loaded","districts":1}`
  })
}

test "a wrong token or an unknown command closes the connection, and later lines aren't run" {
  with_server(() => {
    for (line, reason) in [("LOAD guess", "bad_token"), ("HELLO", "unknown_command")] {
      answer = write_bytes(reason, "{line}\nLOAD {token}\n{small_table}\nEND\n", 10s)
      expect answer.bytes() == "{refusal(reason)}\n"
      expect answer.is_closed()
    }
  })
}

test "a table that can't be saved isn't confirmed" {
  with_server(() => {
    set_disk_fault(:full)
    expect load("clerk", small_table) == refusal("not_saved")
  })
}

test "a shutdown doesn't wait for an idle client" {
  with_server(() => {
    expect is_loaded(load("clerk", small_table))
    since = checkpoint()
    send_sigterm()
    expect since.exit_codes() == [0]
    expect checkpoint().at - since.at < 1000
  })
}
