// Who may connect, and as what.
import net
import server/auth_throttle
import server/config
import ./protocol { RequestError }
import ./reports { Front }

pub type Access { fronts: config.Tokens, developers: config.Tokens }

// A front server may only add reports, and a developer may only read and make rulings.
pub type Client = front(Front) | developer(Text)

pub fn from_env() -> Access {
  fronts = config.tokens_from_env("FRONT_TOKENS")
  developers = config.tokens_from_env("DEVELOPER_TOKENS")
  if fronts.overlaps(developers) {
    fail config.exit_error(2, "FRONT_TOKENS and DEVELOPER_TOKENS share a token")
  }

  if fronts.names().any(name => Front.of(name) is none) {
    fail config.exit_error(2, "a name in FRONT_TOKENS isn't 1 to 64 letters, digits or -_.")
  }

  Access { fronts, developers }
}

pub fn Access.front_names(self) -> Set<Front> {
  Set.of(@fronts.names().map(name => front_named(name)))
}

// Checks the first line of a connection.
pub fn Access.sign_in(self, socket: net.Conn, line: Str) -> Client {
  // A token has to be valid for the role, and it decides the client's name.
  claim if succeeds {
    any auth_throttle.verify_token_text(_, _, tokens) returned verdict {
      verdict is :valid(name) and match result {
        :front(front) => identical(tokens, @fronts) and front == name
        :developer(developer) => identical(tokens, @developers) and developer == name
      }
    }
  }

  match line.words().list()[..] {
    ["FRONT", token] => :front(front_named(owner_of(token, @fronts, socket)))
    ["DEVELOPER", token] => :developer(owner_of(token, @developers, socket))
    else => fail RequestError.denied
  }
}

fn front_named(name: Str) -> Front { Front.of(name) else panic("`from_env` checked the names") }

fn owner_of(token: Str, tokens: config.Tokens, socket: net.Conn) -> Text {
  match auth_throttle.verify_token_text(socket, token, tokens) {
    :valid(name) => name
    :invalid => fail RequestError.denied
    :try_later => fail RequestError.busy
  }
}
