// These tests run the real main on a simulated network, disk and clock.
import json
import tasks
import server/scenarios {
  close, power_loss, start, checkpoint, send_sigterm, set_disk_fault, write_bytes,
}
import ./samples { neighbors_table, prefix, renumbered_table, sample_table }

with scenarios

const token = "0123456789abcdef0123456789abcdef"
const small_table = "TOWN 八千代町\nDISTRICT 本町 blocks 1-9"
const other_table = "TOWN 三川町\nDISTRICT 本町 lots 1-9\nDISTRICT 新町 lots 1-9"

fn with_server(scenario: fn()) {
  scenarios.run(main, settings: ["--listen", "127.0.0.1:8090", "CLERKS=sato:{token}"], scenario)
}

// Sends a request on the named connection, which stays open. Returns the reply, if there is one.
fn send(connection: Str, request: Str) -> Text {
  write_bytes(connection, "{request}\n", 10s).bytes().utf8_lossy().trim_end()
}

fn load(connection: Str, lines: Str) -> Text { send(connection, "LOAD {token}\n{lines}\nEND") }

fn refusal(reason: Str) -> Text { `{"status":"error","reason":"` + reason + `"}` }

fn is_loaded(answer: Str) -> Bool { answer.starts_with(`{"status":"loaded"`) }

// Returns the standard form, or else the reason that there's none.
fn standard(connection: Str, typed: Str) -> Text {
  answer = json.parse(send(connection, "ADDRESS {typed}"))
  answer.at("address").at("standard").opt_text() else answer.at("reason").text()
}

test "streamed addresses are answered in order, and a bad one doesn't end the stream" {
  with_server(() => {
    expect send("form", "ADDRESS 本町1-2") == refusal("no_table")
    expect is_loaded(load("clerk", small_table))

    shift_jis: List<u8> = [0x96, 0x7b]
    stream = concat([
      "ADDRESS 本町十番一号\r\nADDRESS {"1".repeat(5_000)}\nADDRESS ",
      shift_jis,
      "\nADDRESS 八千代町本町一番2号 桜荘 3号室\n",
    ])
    expect write_bytes("form", stream, 10s).bytes().utf8_lossy().lines() == [
      `{"status":"review","reason":"block_not_listed","candidates":["八千代町本町10番1号"]}`,
      refusal("too_long"),
      refusal("not_utf8"),
      `{"status":"ok","address":{"standard":"八千代町本町1番2号 桜荘 3号室","district":"本町",`
        + `"block":1,"house":2,"building":"桜荘","apartment":"3"},`
        + `"changes":[{"kind":"block","from":"一番","to":"1番"}]}`,
    ]
  })
}

test "a new table replaces all of the old one, and survives a power failure" {
  with_server(() => {
    for lines in [other_table, small_table] { expect is_loaded(load("clerk", lines)) }
    power_loss()
    start([])
    expect standard("form", "本町1-2") == "八千代町本町1番2号"
    expect standard("form", "新町1-2") == "unknown_place"
  })
}

test "a former name's districts survive a power failure, and go when their table does" {
  with_server(() => {
    expect is_loaded(load("clerk", "{other_table}\nFORMER 宿場 本町 1-5\nFORMER 宿場 新町 5-8"))
    power_loss()
    start([])
    expect [4, 5, 6, 9].map(lot => standard("form", "宿場{lot}"))
      == ["三川町本町4番地", "several_districts", "三川町新町6番地", "block_not_listed"]

    expect is_loaded(load("next", "{other_table}\nFORMER 宿場 新町"))
    expect standard("form", "宿場4") == "三川町新町4番地"
  })
}

test "new addresses survive a refused table and a power failure, and go when their table does" {
  with_server(() => {
    expect is_loaded(load("clerk", renumbered_table))
    expect load("clerk", "{renumbered_table}\nRENUMBER 六地蔵 9 大字五日市 700-1")
      == `{"status":"bad_table","reason":"renumbered_twice","line":21}`
    power_loss()
    start([])
    expect standard("form", "六地蔵1234-5") == "{prefix}本町一丁目4番7号"

    expect load("next", sample_table).ends_with(`"renumbered":0}`)
    expect standard("form", "六地蔵1234-5") == "unknown_place"
    expect send("form", "ADDRESS {prefix}大字五日市700番地1").ends_with(`"changes":[]}`)
  })
}

test "each table needs a token and has to be UTF-8, even on a clerk's connection" {
  with_server(() => {
    expect is_loaded(load("clerk", small_table))
    shift_jis: List<u8> = [0x96, 0x7b]
    request = concat(["LOAD {token}\n{other_table}\nFORMER ", shift_jis, " 本町\nEND\n"])
    expect write_bytes("clerk", request, 10s).bytes() == "{refusal("not_utf8")}\n"
    expect send("clerk", "LOAD guess\n{other_table}\nEND") == refusal("bad_token")
    expect table_in_use() == small_table
  })
}

test "a table that's faulty, unfinished or a stranger's changes nothing" {
  with_server(() => {
    expect is_loaded(load("clerk", small_table))
    expect not is_loaded(load("clerk", "{other_table}\nDISTRICT"))
    expect send("stranger", "LOAD guess\n{other_table}\nEND") == refusal("bad_token")
    expect send("clerk", "LOAD {token}\n{other_table}") == ""
    close("clerk")
    expect standard("form", "本町1-2") == "八千代町本町1番2号"
  })
}

test "while two clerks load at once, an address is judged by one whole table" {
  with_server(() => {
    expect is_loaded(load("sato", small_table))
    (first, second, during) = simulate(
      only: [],
      () => tasks.all(
        () => load("sato", small_table),
        () => load("suzuki", other_table),
        () => standard("form", "本町1-2"),
      ),
    )
    expect is_loaded(first) and is_loaded(second)
    expect during is "八千代町本町1番2号" | "三川町本町1番地2"
    expect table_in_use() is not none
  })
}

test "whatever fails, a table is loaded whole or not at all, and a confirmed one is kept" {
  with_server(() => {
    expect is_loaded(load("clerk", small_table))
    answer = simulate(() => load("clerk", other_table))

    // A load that wasn't confirmed may still be being saved, and end between two addresses.
    if not is_loaded(answer) { _ = tasks.sleep(1m) }
    in_use = table_in_use()
    expect in_use == other_table or (in_use == small_table and not is_loaded(answer))
  })
}

test "a slow save outlives its clerk's connection, and the old table is used until it ends" {
  with_server(() => {
    expect is_loaded(load("clerk", small_table))
    answer = simulate(
      replay: "random_fault(step, 1), random_fault(step, 2), random_fault(step, 4), order(3465269472), dice(61011)",
      () => load("clerk", other_table),
    )
    expect not is_loaded(answer)
    expect standard("probe", "本町1-2") == "八千代町本町1番2号"
    _ = tasks.sleep(1m)
    expect table_in_use() == other_table
  })
}

fn table_in_use() -> Text? {
  match (standard("probe", "本町1-2"), standard("probe", "新町1-2")) {
    ("八千代町本町1番2号", "unknown_place") => small_table
    ("三川町本町1番地2", "三川町新町1番地2") => other_table
    else => none
  }
}

test "a clerk is told what was loaded, or which line is wrong" {
  with_server(() => {
    expect load("clerk", "TOWN 八千代町\nDISTRICT 本町 blocks 9-1")
      == `{"status":"bad_table","reason":"bad_blocks","line":2}`
    expect load("clerk", "{other_table}\nFORMER 宿場 本町")
      == `{"status":"loaded","districts":2,"former_names":1,"renumbered":0}`
    expect load("clerk", renumbered_table)
      == `{"status":"loaded","districts":4,"former_names":3,"renumbered":8}`
  })
}

test "a wrong token or an unknown command closes the connection, and later lines aren't run" {
  with_server(() => {
    for (line, reason) in [("LOAD guess", "bad_token"), ("HELLO", "unknown_command")] {
      answer = write_bytes(reason, "{line}\nLOAD {token}\n{small_table}\nEND\n", 10s)
      expect answer.bytes() == "{refusal(reason)}\n"
      expect answer.is_closed()
    }
  })
}

test "an empty address doesn't end the stream, but an empty line does" {
  with_server(() => {
    expect is_loaded(load("clerk", neighbors_table))
    expect send("form", "ADDRESS") == `{"status":"review","reason":"unknown_place","candidates":[]}`
    expect standard("form", "本町1-2-3") == "{prefix}本町一丁目2番3号"

    answer = write_bytes("form", "\n", 10s)
    expect answer.bytes() == "{refusal("unknown_command")}\n"
    expect answer.is_closed()
  })
}

test "a table that can't be saved isn't confirmed" {
  with_server(() => {
    set_disk_fault(:full)
    expect load("clerk", small_table) == refusal("not_saved")
  })
}

test "a shutdown doesn't wait for an idle client" {
  with_server(() => {
    expect is_loaded(load("clerk", small_table))
    since = checkpoint()
    send_sigterm()
    expect since.exit_codes() == [0]
    expect checkpoint().at - since.at < 1000
  })
}
