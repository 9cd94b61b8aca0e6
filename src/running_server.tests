// Helpers that run the real main on a simulated network, disk and clock.
import server/scenarios { close, power_loss, start, write_bytes }
import ./main
import ./workshop { Cut }

// Each of these has a token, and `with_server` gives each a connection of that name.
const clients: List<Text> = ["owner", "safe", "shop"]

// The line that signs in as this client.
pub fn hello(client: Str) -> Text { "HELLO the-token-of-the-{client}" }

pub fn tokens_setting() -> Text {
  "TOKENS={clients.map(client => "{client}:the-token-of-the-{client}").join(",")}"
}

pub fn with_server(scene: fn()) {
  scenarios.run(main.main, settings: [tokens_setting(), "--listen", "127.0.0.1:8090"], () => {
    for client in clients { sign_in(client, client) }
    scene()
  })
}

pub fn sign_in(connection: Str, client: Str) { expect send(connection, hello(client)) == "OK" }

// Gives each client a new connection, as is needed after anything that may have ended the server.
pub fn reconnect() {
  for client in clients {
    close(client)
    sign_in(client, client)
  }
}

pub fn restart_after_power_loss() {
  power_loss()
  start([])
  reconnect()
}

// Sends a line on the named connection, which stays open. Returns the reply without its last
// newline, or an empty text if none came in time.
pub fn send(connection: Str, line: Str, patience: Duration = 10s) -> Text {
  reply = write_bytes(connection, "{line}\n", patience).bytes().utf8_lossy()
  expect reply.is_empty() or reply.ends_with("\n")
  reply.trim_suffix("\n")
}

// Returns the first word of each line in a report.
pub fn listed(query: Str) -> List<Text> {
  send("owner", query).lines()[1..].map(line => "{line.cut(' ').0}")
}

pub table Blank | part: Str   | count: Size {
  silence       | ""          | 0
  lf            | "\n"        | 1
  crlf          | "\r\n"      | 1
  spaces        | " \t\r\n"   | 1
  two_lines     | " \t\r\n\n" | 1
  unended       | " "         | 1
  flood         | "\n"        | 2_048
}

pub fn Blank.text(self) -> Text { @part.repeat(@count) }

// How many steps a client waits for. Each test chooses the length of a step.
pub type Pause = Int where 1 <= it <= 12

// Dino has weighed out only the shank, so 4 g are pinned on him.
pub fn miss_a_part() {
  for request in ["SCALE safe 0.002", "SCALE shop 0.002", "OPERATION saw 1"] {
    expect send("owner", request) == "OK"
  }

  expect send("shop", Cut.only_shank.lines().join("\n")) == "OK 1\nOK 2\nOK 3 repeat"
}

// What `read_books` gives once 3.95 g of them have turned up.
pub const books_with_late_part = """
  OK 1
  P issued=7.500000 pieces=7.462500 scrap=0.000000 loss=0.037500
  OK 1
  dino visits=0 flagged=0 loss=0.000000
  OK 0
  """

pub fn read_books() -> Text { send("owner", "JOBS\nBENCHES\nFLAGS") }

// Job P has delivered its ring and returned its offcut, in weighings 4 and 5.
pub fn finish_a_job() {
  for request in ["SCALE shop 0.002", "OPERATION saw 1"] { expect send("owner", request) == "OK" }

  expect send("shop", Cut.ring_and_offcut.lines().join("\n")) == "OK 1\nOK 2\nOK 3"
  expect send("shop", "DELIVER 4 P 750 ring=5.998\nRETURN 5 P 750 offcut=3.8") == "OK 4\nOK 5"
}
