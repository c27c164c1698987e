// These tests run the real main on a simulated machine.
import server/scenarios { CommandResult, read_file_bytes, run_command }

fn with_tool(scene: fn()) { scenarios.run(main, autostart: false, scene) }

fn refusal(message: Str) -> CommandResult {
  CommandResult { exit_code: 2, stderr: "anglerfish: {message}\n" }
}

test "the recording is as long as its header says" with scenarios {
  with_tool(() => {
    expect run_command("--tune 'A2 . C3' --tempo 600").exit_code == 0
    file = read_file_bytes("dinner.wav") else panic("it was just written")
    expect file.starts_with("RIFF") and Int(file.le32(4) else 0) == file.size - 8
    expect Int(file.le32(40) else 0) == file.size - 44
  })
}

test "a mistake is explained, and nothing is written" with scenarios {
  with_tool(() => {
    expect run_command("--tune '. A2'") == refusal("a tune has to begin with a note, such as A2")
    expect run_command("--tune 'A2 H2'")
      == refusal("'H2' isn't a note from C1 to B6 (such as F#3 or Bb2), a - or a .")
    expect run_command("--tempo 0").exit_code == 2
    expect run_command("--tempo 20 --tune 'A2{" -".repeat(17_000)}'")
      == refusal("that's over 13 hours, which is more than a WAV file holds")
    expect read_file_bytes("dinner.wav") is none
  })
}

test "a file that can't be written is reported" with scenarios {
  with_tool(() => {
    expect run_command("--tune A2 -o nowhere/a.wav") == CommandResult {
      exit_code: 1,
      stderr: "anglerfish: \"nowhere/a.wav\": no such file or folder\n",
    }
  })
}
