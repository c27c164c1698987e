import cli
import io
import system
import unix { Stderr }
import ./evening { Evening }
import ./guest { Guest }
import ./guest_list
import ./plot { Plot }
import ./recording
import ./script
import ./tune

// Records an anglerfish playing her dinner call, while inedible guests settle on her lure.
data Options {
  out: cli.FileOrDash?,  // the WAV file to write, in place of dinner.wav
  tune: Text?,           // a word for each beat: a note such as F#3, - to hold it, or . to rest
  // a guest, as in crab, crab@40 or Maud@60,weight=20,softness=10
  guests: List<Text>,
  seed: Int?,               // let this number invite the guests
  script: cli.FileOrDash?,  // a file of directions that say who comes, goes and moves
  tempo: tune.Tempo = 180,  // beats a minute
}
  where script is none or (seed is none and guests.is_empty()),
    "--script chooses the guests, so it can't be used with --guest or --seed",
    seed is none or guests.is_empty(), "choose the guests with --guest or with --seed, but not both"

Options is cli.Cli {
  out as "-o --out FILE",
  tune as "-t --tune NOTES",
  guests as "-g --guest GUEST",
  script as "--script FILE"
}

fn report(exit_code: u8, message: Str) -> u8 {
  io.report(exit_code, "anglerfish: {system.unquoted_line(message)}")
}

// It can't read a clock or a fresh random number, so the same options bring the same guests.
fn guests_of(options: Options) -> List<Guest> uses nothing {
  if options.seed is some(seed) { return guest.invite(seed) }
  if options.guests.is_empty() { return guest.regulars() }
  options.guests.map(text => guest.parse(text))
}

type ScriptInTheWay {}

ScriptInTheWay is Shown {
  fn text(self) -> Text {
    "the output would replace the script, so choose another with -o"
  }
}

fn plot_of(options: Options, out: Path?) -> Plot {
  file = options.script else return Plot.of(guests_of(options))
  directions = io.reader_or_stdin(file.path()).read_all()
  if out is some(named) and would_replace(named, file.path() else "/dev/stdin") {
    fail ScriptInTheWay {}
  }

  script.parse(directions)
}

// Only an ordinary file is replaced. A pipe, a terminal or /dev/null can be both read and written.
fn would_replace(out: Path, source: Path) -> Bool {
  // An output that can't be looked at is reported after the script's mistakes, and isn't saved.
  found = io.stat(out) catch _ { return false }
  found is some(file) and file.kind is :file and io.is_same_file(out, source)
}

// Standard output goes by many names: /dev/stdout, a link to that, or the file after a `>`.
fn is_stdout(path: Path?) -> Bool {
  named = path else return true
  io.is_same_file(named, "/dev/stdout")
}

fn main() -> u8 {
  options = cli.read<Options>("anglerfish") catch e { return cli.report(e) }
  call = tune.parse(options.tune else tune.dinner_call, options.tempo) catch e {
    return report(2, "{e}")
  }

  path: Path? = if options.out is some(out) { out.path() } else { "dinner.wav" }
  story = plot_of(options, path) catch e {
    return report(if e is io.Error(_) { 1 } else { 2 }, "{e}")
  }

  dinner = Evening(story, call)
  if recording.length(dinner) is none {
    return report(2, "that's over 13 hours, which is more than a WAV file holds")
  }

  // This has to be asked first, since a save puts a new file in the old one's place.
  sound_takes_stdout = is_stdout(path) catch e { return report(1, "{e}") }
  io.save_or_print(path, add => { _ = recording.write(dinner, add) }) catch e {
    return report(1, "{e}")
  }

  // The list mustn't end up in the sound.
  page = guest_list.text(dinner)
  if sound_takes_stdout {
    if Stderr.write(page) is :failed(_) { return report(1, "the guest list was lost") }
  } else {
    io.write_stdout(page) catch e { return report(1, "the guest list was lost: {e}") }
  }

  0
}
