import fake_net { FakeNet, Network, new_fake_network }
import system { FakeEnv }

// Guesses are only limited for short tokens, and from a public address.
with Network = new_fake_network(fake_net.no_faults),
  Net = FakeNet {},
  Env = FakeEnv {
    vars: Map.of_pairs([
      ("LAB_TOKENS", "lab:lab-key,bench:a-token-too-long-to-guess"),
      ("INSTRUMENT_TOKENS", "icp:icp-key"),
    ]),
  }

// Tries these tokens in turn from one public address, and returns who each was taken for.
fn try_tokens(tries: [Str]) -> List<Caller?> {
  tokens = tokens_from_env()
  fake_net.at(fake_net.nth_address(1))
  :ok(listening) = Net.listen("127.0.0.1", 7000) else panic("the port is free")
  :ok(_client) = Net.connect("127.0.0.1", 7000) else panic("it's listening")
  :ok(socket) = Net.accept(listening) else panic("a client is waiting")
  tries.map(token => tokens.identify(socket, token))
}

test "a lab that signs in often doesn't lock out its own address" {
  callers = try_tokens(List.filled(50, "lab-key"[..]) + ["icp-key"])
  expect callers.count(caller => caller == :lab) == 50
  expect callers[50] == :instrument("icp")
}

type Try = lab | instrument | wrong

// The library allows an address 30 wrong guesses. The pattern repeats, so that it gets that far.
test "a token signs in its owner until the address has made 30 wrong guesses" (pattern: List<Try>) {
  var tries = List<Str>(), expected = List<Caller?>(), guesses = 0
  for _ in 0..40 {
    for kind in pattern {
      (token, owner): (Str, Caller?) = match kind {
        :lab => ("lab-key", :lab)
        :instrument => ("icp-key", :instrument("icp"))
        :wrong => ("guess", none)
      }

      tries.push(token)
      expected.push(if guesses < 30 { owner } else { none })
      if kind is :wrong { guesses += 1 }
    }
  }

  expect try_tokens(tries) == expected
}

test "a neighbor's guesses can't lock out a long token" {
  callers = try_tokens(List.filled(50, "guess"[..]) + ["a-token-too-long-to-guess"])
  expect callers[50] == :lab
}
