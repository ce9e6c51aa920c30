// Who may take part. The club lists its members' names, roles and tokens in a file.
import net
import server/auth_throttle
import server/config { LiveTokens }
import ./refusal { Refusal }

const operator_role = 1

pub type Role = player | operator
pub data Member { name: Text, role: Role }

// A connection keeps its token and not its Member, since the file may change while it's open.
pub fn identify(socket: net.Conn, token: Str) -> Member fails Refusal {
  tokens = LiveTokens.tokens()
  match auth_throttle.verify_token_text(socket, token, tokens.value) {
    :valid(name) => {
      is_operator = tokens.names_with(operator_role).has(name)
      Member { name, role: if is_operator { :operator } else { :player } }
    }
    :invalid => fail Refusal.bad_token
    :try_later => fail Refusal.unavailable
  }
}
