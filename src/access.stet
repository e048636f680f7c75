// Who a client is. Each token belongs to the records office or to one crew.
import net
import server/auth_throttle
import server/config
import ./names { Name }
import ./rejection { Rejection }

pub type Caller = office | crew(Name)

pub type Access { office: config.Tokens, crews: config.Tokens }

pub fn Access.from_env() -> Access {
  office = config.tokens_from_env("OFFICE_TOKENS")
  crews = config.tokens_from_env("CREW_TOKENS")
  if office.overlaps(crews) {
    fail config.exit_error(2, "a token is in both OFFICE_TOKENS and CREW_TOKENS")
  }

  if crews.names().any(name => Name.of(name) is none) {
    fail config.exit_error(2, "a name in CREW_TOKENS has to be 1 to 32 letters, digits, - or _")
  }

  Access { office, crews }
}

// Identifies a client by its first line, which is `OFFICE token` or `CREW token`.
pub fn Access.sign_in(self, socket: net.Conn, line: Str) -> Caller {
  // A client is the office only by one of its tokens, and a crew only by its own.
  claim if succeeds {
    last auth_throttle.verify_token_text(_, _, tokens) returned :valid(owner) and match result {
      :office => identical(tokens, @office)
      :crew(name) => identical(tokens, @crews) and name == owner
    }
  }

  match line.words().list() {
    ["OFFICE", token] => {
      _ = owner_of(socket, token, @office)
      :office
    }
    ["CREW", token] =>
      :crew(Name.of(owner_of(socket, token, @crews)) else panic("from_env checked the names"))
    else => fail Rejection.token
  }
}

fn owner_of(socket: net.Conn, token: Str, tokens: config.Tokens) -> Text {
  match auth_throttle.verify_token_text(socket, token, tokens) {
    :valid(name) => name
    :invalid => fail Rejection.token
    :try_later => fail Rejection.busy
  }
}
