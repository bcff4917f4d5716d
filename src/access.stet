// Who a client is. Its token says so, and an instrument can't choose its own name.
import net
import server/auth
import server/auth_throttle
import server/config
import ./units { Name }

pub type Caller = lab | instrument(Name)

pub type Tokens {
  lab: config.Tokens,
  instruments: config.Tokens,
  pub readonly instrument_names: List<Name>,
}

pub fn tokens_from_env() -> Tokens {
  lab = config.tokens_from_env("LAB_TOKENS")
  instruments = config.tokens_from_env("INSTRUMENT_TOKENS")
  if lab.overlaps(instruments) {
    fail config.exit_error(2, "a token is in both LAB_TOKENS and INSTRUMENT_TOKENS")
  }

  // The message leaves the name out, since it may be a token in the wrong place.
  instrument_names = instruments.names().map(name => {
    Name.of(name) else fail config.exit_error(
      2,
      "each name in INSTRUMENT_TOKENS has to be 1 to 64 letters, digits, '-', '_' and '.'",
    )
  })

  Tokens { lab, instruments, instrument_names }
}

// Looking in both lists is one try, and only a token that's in neither counts as a wrong guess.
pub fn Tokens.identify(self, socket: net.Conn, token: Str) -> Caller? {
  source = auth_throttle.from_conn(socket).unless_long_token_text(token)
  :valid(caller) = auth_throttle.attempt(source, () => @owner_of(token)) else return none
  caller
}

fn Tokens.owner_of(self, token: Str) -> Caller? {
  if auth.verify_token_text(token, @instruments) is some(verified) {
    return :instrument(Name.of(verified.subject) else panic("the names were checked at startup"))
  }

  if auth.verify_token_text(token, @lab) is not none { :lab } else { none }
}
