// Handles one connection: it reads each request, and sends one reply to it.
import net
import tasks
import server/auth_throttle
import server/config
import server/listener { Connection }
import server/rules
import server/saved_state
import ./listing
import ./reply { BadTable, Loaded, refuse, Reply }
import ./rewrite
import ./town { database }

const max_line_size = 4_096
const max_table_size = 2 << 20

pub const options: listener.Options = listener.Options {
  idle_timeout: 10m,
  shutdown_timeout: 4s,
  files_per_connection: 0,
  memory_per_connection: 128 << 10,
  // One long stream keeps the core busy, which the listener would take for an overload.
  queues_new_callers: false,
}

pub fn handle_connection(edit connection: Connection, clerks: config.Tokens) {
  loop {
    connection.mark_idle()  // A shutdown doesn't wait for a connection that is between requests.
    line = read_request(edit connection) else continue
    (command, argument) = line.cut(' ')
    if command == "ADDRESS" {
      connection.send(answer_address(argument else []).line())
    } else if command == "LOAD" {
      // The table's lines follow, and mustn't run as commands if the token is refused.
      clerk = identify(connection.socket, argument else [], clerks) catch refusal {
        return connection.send(refuse(refusal).line())
      }

      contents = read_table(edit connection)
      connection.send(load_table(contents, clerk).line())
      connection.flush()
    } else {
      // The client may be speaking another protocol.
      return connection.send(refuse(:unknown_command).line())
    }
  }
}

// Returns none after refusing an address that's too long, so that it doesn't end a whole stream.
fn read_request(edit connection: Connection) -> List<u8>? {
  connection.read_line(max_line_size) catch reason {
    if reason is :too_long and connection.buffered().starts_with("ADDRESS ") {
      connection.skip_line()
      connection.send(refuse(:too_long).line())
      return none
    }

    // An address that was cut short could pass for another, so it isn't read.
    if reason is :closed and connection.buffered_size() > 0 {
      connection.send(refuse(:unfinished_line).line())
      connection.flush()
      connection.mark_idle()  // Otherwise the connection is reset, and the reply may be lost.
    }

    fail reason
  }
}

fn answer_address(typed: [u8]) -> Reply {
  // What `rewrite` claims is thus true of each reply.
  claim if result is :ok(sent) {
    any rewrite.rewrite(_, line) returned outcome {
      line.bytes == typed
        and outcome is :accepted(reading)
        and sent.address == reading.address
        and sent.changes == reading.changes
    }
  }

  // Nothing else sends an address for review, or refuses one that was accepted.
  claim result == refuse(:not_utf8)
    or result == refuse(:no_table)
    or any rewrite.rewrite(_, line) returned outcome {
      line.bytes == typed and (result is :ok(_)) == (outcome is :accepted(_))
    }

  text = typed.utf8() else return refuse(:not_utf8)
  current = database.state()
  if not current.is_loaded() { return refuse(:no_table) }
  reply.of_verdict(rewrite.rewrite(current, text))
}

// Returns the clerk's name.
fn identify(socket: net.Conn, token: [u8], clerks: config.Tokens) -> Text {
  match auth_throttle.verify_token_text(socket, token.utf8_lossy(), clerks) {
    :valid(clerk) => clerk
    :invalid => fail reply.Refusal.bad_token
    :try_later => fail reply.Refusal.try_later
  }
}

fn read_table(edit connection: Connection) -> List<u8> {
  var contents = List<u8>()
  loop {
    line = connection.read_line(max_line_size)
    if line.trim() == "END" { return contents }
    if contents.size + line.size >= max_table_size { fail listener.EndReason.too_long }
    contents.extend(line)
    contents.push('\n')
  }
}

// The table is replaced in one change, so no address is ever judged by half of it.
fn load_table(contents: [u8], clerk: Str) -> Reply {
  claim saved_state.Database.change.calls.size <= 1
  claim if result is :loaded(_) { saved_state.Database.change returned _ }
  claim if result is :bad_table(_) { saved_state.Database.change never called }

  text = contents.utf8() else return refuse(:not_utf8)
  listed = listing.parse(text) catch invalid {
    return :bad_table(BadTable { reason: invalid.problem.name, line: invalid.line })
  }

  database.change(rules.no_caller(), (state, _) => state.load(listed)) catch failure {
    Log.line("can't save the table: {failure}")
    return refuse(if failure.had_no_effect() { :not_saved } else { :maybe_saved })
  }

  Log.line("{clerk} loaded a table of {listed.districts.size} districts")
  :loaded(Loaded {
    districts: listed.districts.size,
    former_names: listed.former_names.size,
    renumbered: listed.renumbering.line_count(),
  })
}

pub fn send_goodbye(socket: net.Conn, reason: listener.EndReason) {
  match reason {
    :full => _ = Net.write(socket, refuse(:try_later).line())
    :too_long => _ = Net.write(socket, refuse(:too_long).line())
    :draining | :idle | :stopped(_) | :closed | :aborted => {}
  }
}
