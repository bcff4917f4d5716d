// What the server needs in order to start. The tests of a running server are in scenes/.
import server/scenarios { checkpoint, run_command, start }
import ./scenes/helpers { PlanFile, before_start, send, submit, with_server }

with scenarios

test "the server doesn't start with a token that's ambiguous, or a bad instrument name" {
  before_start(PlanFile {}, () => {
    since = checkpoint()
    start([each("INSTRUMENT_TOKENS=icp:token-that-belongs-to-lab", "INSTRUMENT_TOKENS=a/b:secret")])
    expect since.exit_codes() == [2]
  })
}

// Starts the server with this setting, and expects its log not to have the word SECRET.
fn expect_secret_kept(setting: Str, is_refused: Bool = true) {
  before_start(PlanFile {}, () => {
    since = checkpoint()
    start([setting])
    expected: List<Int> = if is_refused { [2] } else { [] }
    expect since.exit_codes() == expected
    expect not since.was_logged("SECRET")
  })
}

test "a token that's given in place of its name isn't logged" {
  expect_secret_kept(`INSTRUMENT_TOKENS={"icp": "SECRET/0123456789abcdef=="}`)
}

test "no part of a token setting is logged at startup, however it's written" {
  variable = each("LAB_TOKENS", "INSTRUMENT_TOKENS")
  (secret, is_name) = each(
    ("SECRET0123456789abcdef", true),
    ("SECRET/0123456789abcdef==", false),
    ("SECRET".repeat(20), false),
  )
  is_bad_name = variable == "INSTRUMENT_TOKENS" and not is_name
  (form, is_refused) = each(
    ("a:#", false),
    (`{"#": "a"}`, false),
    ("#:a", is_bad_name),
    (`{"a": "#"}`, is_bad_name),
    ("#", true),
    ("a:#,b:#", true),
  )
  expect_secret_kept("{variable}={form.replace("#", secret)}", is_refused)
}

test "a second server on the same data exits with 3, and the first carries on" {
  with_server(() => {
    submit("A", 30)
    expect run_command("--listen 127.0.0.1:8091 --data data --plan plan.json").exit_code == 3
    expect send("lab", "SAMPLE A") == "OK waiting 30.000"
  })
}

test "with DATA_THERE, a server whose data folder is missing exits with 2, and doesn't make one" {
  before_start(PlanFile {}, () => {
    ended = run_command("DATA_THERE=1 --listen 127.0.0.1:8090 --data mistyped --plan plan.json")
    expect ended.exit_code == 2
    expect ended.stderr.contains("DATA_THERE")
    expect not scenarios.main_host().edit_disk(disk => disk.is_folder("mistyped"))
  })
}
