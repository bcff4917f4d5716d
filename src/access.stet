// Who a client is. Its token says so, and an instrument can't choose its own name.
import net
import server/auth_throttle
import server/config
import ./units { Name }

pub type Caller = lab | instrument(Name)

pub type Tokens { lab: config.Tokens, instruments: config.Tokens }

pub fn tokens_from_env() -> Tokens {
  lab = config.tokens_from_env("LAB_TOKENS")
  instruments = config.tokens_from_env("INSTRUMENT_TOKENS")
  if lab.overlaps(instruments) {
    fail config.exit_error(2, "a token is in both LAB_TOKENS and INSTRUMENT_TOKENS")
  }

  for name in instruments.names() {
    if Name.of(name) is none {
      fail config.exit_error(2, "{name} isn't a valid instrument name")
    }
  }

  Tokens { lab, instruments }
}

pub fn Tokens.identify(self, socket: net.Conn, token: Str) -> Caller? {
  if auth_throttle.verify_token_text(socket, token, @instruments) is :valid(name) {
    return :instrument(Name.of(name) else panic("the names were checked at startup"))
  }

  if auth_throttle.verify_token_text(socket, token, @lab) is :valid(_) { :lab } else { none }
}
