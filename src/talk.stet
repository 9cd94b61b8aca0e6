// Handles one connection. A write gets its reply only once it's safely on disk, and a read sees
// only what's on disk.
import error
import net
import server/config
import server/listener
import server/rules
import server/saved_state
import server/store
import ./clients { Client }
import ./commands
import ./protocol
import ./recording
import ./rejection { Rejection }
import ./reports
import ./state { database, State }

const max_line_size = 4_096

// A scale that has signed in may be silent for a whole working day.
const signed_in_idle_timeout = 12h

pub const options: listener.Options = listener.Options {
  request_read_timeout: 30s,
  shutdown_timeout: 4s,
}

pub fn handle_connection(edit connection: listener.Connection, tokens: config.Tokens) {
  // Every request is made as whoever signed in on this connection.
  claim before respond(asker, _) {
    last clients.sign_in(_, _, _) returned signed_in and signed_in == asker
  }

  claim never uses saved_state.Store except [respond]

  greeting = read_greeting(edit connection)
  client = clients.sign_in(connection.socket, greeting, tokens) catch e {
    return connection.send("ERR {e.name}\n")
  }

  connection.send("OK\n")
  connection.idle_timeout = signed_in_idle_timeout
  connection.evict_when_full = :never
  loop {
    connection.mark_idle()  // A shutdown doesn't wait for a connection that is between requests.
    line = connection.read_line(max_line_size)
    if line.trim().is_empty() { continue }  // Some scales feed a blank line after each reading.
    reply = respond(client, line) catch e {
      match e {
        // The client may be speaking another protocol, so its later lines mustn't run as commands.
        Rejection(:unknown_command) => return connection.send("ERR unknown_command\n")
        Rejection(reason) => "ERR {reason.name}"
        error.Error(failure) => {
          Log.line("can't read or save the books: {failure}")
          return connection.send("ERR down\n")
        }
      }
    }

    connection.send("{reply}\n")
  }
}

// Returns the first line that isn't blank, along with the blank lines before it. They count as its
// start, so they get a stranger no more time or room than part of a line would.
fn read_greeting(edit connection: listener.Connection) -> List<u8> {
  // A full listener lets a client keep its place once any of its input has been consumed. Every
  // wait can fail, so this says that none is consumed while there's still something to wait for.
  claim if fails { connection.consumed == old connection.consumed }

  connection.mark_idle()  // Each further call would start the line's time again.
  loop {
    input = connection.buffered()
    start = input.size - input.trim_start().size
    end = start + input[start..].find_or_end('\n')
    greeting = copy (input[..end].strip_suffix("\r") else input[..end])
    if greeting.size > max_line_size { fail listener.EndReason.too_long }
    if end < input.size {
      connection.skip(end + 1)
      return greeting
    }

    connection.fill_buffer()
  }
}

pub fn send_goodbye(socket: net.Conn, reason: listener.EndReason) {
  match reason {
    :full => _ = Net.write(socket, "ERR busy\n")
    :too_long => _ = Net.write(socket, "ERR too_long\n")
    :draining | :idle | :stopped(_) | :closed | :aborted => {}
  }
}

fn respond(client: Client, line: [u8]) -> Text {
  // **Access.** Only the owner reads the books or gives commands, and a scale reports as itself.
  claim before reports.run(_, _) { client is :owner }
  claim before commands.run(_, _) { client is :owner }
  claim before recording.record(_, scale, _, _) { client == :scale(scale) }

  // Reading a report changes nothing in the books.
  claim before saved_state.Database.change(_, _, _) {
    last protocol.parse(line) returned request and request is not :query(_)
  }

  claim never uses saved_state.Store except [
    saved_state.Database.change,
    saved_state.Database.state,
  ]

  // A scale's reply is what `record` gave, in a change that was saved.
  claim if succeeds and client is :scale(_) {
    any recording.record(_, _, _, _) returned reply { reply == result }
      and any saved_state.Database<State>.change<Text>(_, _, _) returned saved { saved == result }
  }

  match (client, protocol.parse(line)) {
    (:scale(scale), :submission(submission)) => database.change(
      rules.no_caller(),
      (state, tx) => recording.record(edit state, scale, submission, tx.now),
    )
    (:owner, :command(command)) =>
      database.change(rules.no_caller(), (state, _) => commands.run(edit state, command))
    (:owner, :query(query)) =>
      store.read_state(database.state(), state => reports.run(state, query))
    (:scale(_), :command(_) | :query(_)) | (:owner, :submission(_)) => fail Rejection.not_allowed
  }
}
