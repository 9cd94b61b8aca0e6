// Who is on a connection. The setting TOKENS names the owner and each scale.
import net
import server/auth_throttle
import server/config
import ./units { Name }

const owner_name = "owner"

pub type Client = owner | scale(Name)

pub type SignInFailure = denied | try_later

pub fn read_tokens() -> config.Tokens {
  tokens = config.tokens_from_env("TOKENS")
  if not tokens.has(owner_name) { fail config.exit_error(2, "TOKENS has no token for `owner`") }
  if tokens.names().any(name => Name.of(name) is none) {
    fail config.exit_error(2, "a name in TOKENS isn't 1 to 32 letters, digits or -_./")
  }

  tokens
}

// Takes a connection's first line, which has to be `HELLO token`. Blank lines may come before it.
pub fn sign_in(socket: net.Conn, line: [u8], tokens: config.Tokens) -> Client {
  // A client is whoever its token was given to.
  claim if succeeds {
    any auth_throttle.verify_token_text(_, _, _) returned verdict {
      verdict is :valid(name) and match result {
        :owner => name == "owner"
        :scale(scale) => name == scale
      }
    }
  }

  text = line.utf8() else fail SignInFailure.denied
  ["HELLO", token] = text.words().list()[..] else fail SignInFailure.denied
  match auth_throttle.verify_token_text(socket, token, tokens) {
    :valid(name) => if name == owner_name { :owner } else { :scale(Name(name)) }
    :invalid => fail SignInFailure.denied
    :try_later => fail SignInFailure.try_later
  }
}
