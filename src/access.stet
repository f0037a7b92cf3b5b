// Who may sign in, and as what.
import net
import server/auth_throttle
import server/config
import ./names { Name }

pub type Caller = branch(Name) | analyst

pub type Accounts { branches: config.Tokens, analysts: config.Tokens }

pub fn read_accounts() -> Accounts {
  branches = config.tokens_from_env("BRANCH_TOKENS")
  analysts = config.tokens_from_env("ANALYST_TOKENS")
  if branches.overlaps(analysts) {
    fail config.exit_error(2, "a token is in both BRANCH_TOKENS and ANALYST_TOKENS")
  }

  if branches.names().any(name => Name.of(name) is none) {
    fail config.exit_error(2, "a branch's name has to be 1 to 64 of a-z, 0-9, '-', '_' and '.'")
  }

  Accounts { branches, analysts }
}

pub fn Accounts.sign_in(self, socket: net.Conn, token: Str) -> auth_throttle.Outcome<Caller> {
  match auth_throttle.verify_token_text(socket, token, @branches) {
    :valid(name) => :valid(:branch(Name.of(name) else panic("names are checked at startup")))
    :try_later => :try_later
    :invalid => match auth_throttle.verify_token_text(socket, token, @analysts) {
      :valid(_) => :valid(:analyst)
      :try_later => :try_later
      :invalid => :invalid
    }
  }
}
