// Helpers that run the real main on a simulated network, disk and clock.
import server/scenarios { close, power_loss, start, write_bytes }
import ./main

// Each of these has a token, and `with_server` gives each a connection of that name.
const clients: List<Text> = ["owner", "safe", "shop"]

// The line that signs in as this client.
pub fn hello(client: Str) -> Text { "HELLO the-token-of-the-{client}" }

pub fn tokens_setting() -> Text {
  "TOKENS={clients.map(client => "{client}:the-token-of-the-{client}").join(",")}"
}

pub fn with_server(scene: fn()) {
  scenarios.run(main.main, settings: [tokens_setting(), "--listen", "127.0.0.1:8090"], () => {
    for client in clients { sign_in(client, client) }
    scene()
  })
}

pub fn sign_in(connection: Str, client: Str) { expect send(connection, hello(client)) == "OK" }

// Gives each client a new connection, as is needed after anything that may have ended the server.
pub fn reconnect() {
  for client in clients {
    close(client)
    sign_in(client, client)
  }
}

pub fn restart_after_power_loss() {
  power_loss()
  start([])
  reconnect()
}

// Sends a line on the named connection, which stays open. Returns the reply without its last
// newline, or an empty text if none came in time.
pub fn send(connection: Str, line: Str, patience: Duration = 10s) -> Text {
  reply = write_bytes(connection, "{line}\n", patience).bytes().utf8_lossy()
  expect reply.is_empty() or reply.ends_with("\n")
  reply.trim_suffix("\n")
}

// Returns the first word of each line in a report.
pub fn listed(query: Str) -> List<Text> {
  send("owner", query).lines()[1..].map(line => "{line.cut(' ').0}")
}

pub table Blank | part: Str   | count: Size {
  silence       | ""          | 0
  lf            | "\n"        | 1
  crlf          | "\r\n"      | 1
  spaces        | " \t\r\n"   | 1
  two_lines     | " \t\r\n\n" | 1
  unended       | " "         | 1
  flood         | "\n"        | 2_048
}

pub fn Blank.text(self) -> Text { @part.repeat(@count) }

// How many steps a client waits for. Each test chooses the length of a step.
pub type Pause = Int where 1 <= it <= 12
