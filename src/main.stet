import cli
import io
import system
import unix { Stderr }
import ./evening { Evening }
import ./guest { Guest }
import ./guest_list
import ./plot { Plot }
import ./recording
import ./script
import ./tune { Tune }

// Records an anglerfish playing her dinner call, while inedible guests settle on her lure.
data Options {
  out: cli.FileOrDash?,  // the WAV file to write, in place of dinner.wav
  tune: Text?,           // a word for each beat: a note such as F#3, - to hold it, or . to rest
  // a guest, as in crab, crab@40 or Maud@60,weight=20,softness=10
  guests: List<Text>,
  seed: Int?,               // let this number invite the guests
  script: cli.FileOrDash?,  // a file of directions that say who comes, goes and moves
  tempo: tune.Tempo = 180,  // beats a minute
}
  where script is none or (seed is none and guests.is_empty()),
    "--script chooses the guests, so it can't be used with --guest or --seed",
    seed is none or guests.is_empty(), "choose the guests with --guest or with --seed, but not both"

Options is cli.Cli {
  out as "-o --out FILE",
  tune as "-t --tune NOTES",
  guests as "-g --guest GUEST",
  script as "--script FILE"
}

fn main() -> u8 {
  options = cli.read<Options>("anglerfish") catch e { return cli.report(e) }
  run(options) catch e {
    return io.report(e.exit_code, "anglerfish: {system.unquoted_line(e.message)}")
  }

  0
}

// Only the first failure is reported, so the order of these steps is a rule, which NOTES.md gives.
fn run(options: Options) {
  out: Path? = if options.out is some(named) { named.path() } else { "dinner.wav" }
  call = read_tune(options)
  story = if options.script is some(file) {
    directions = read_script(file.path())
    refuse_to_replace_script(file.path(), out)
    parse_script(directions)
  } else {
    Plot.of(guests_of(options))
  }

  dinner = Evening(story, call)
  refuse_if_too_long(dinner)

  // This has to be asked first, since a save puts a new file in the old one's place.
  sound_takes_stdout = is_stdout(out)
  save_sound(dinner, out)
  print_list(dinner, sound_takes_stdout)
}

// Each step fails with one of these, and so chooses its own exit code.
type Failure { exit_code: u8, message: Text }

fn mistake(message: Str) -> Failure { Failure { exit_code: 2, message } }
fn io_failure(message: Str) -> Failure { Failure { exit_code: 1, message } }

fn read_tune(options: Options) -> Tune {
  tune.parse(options.tune else tune.dinner_call, options.tempo) catch e { fail mistake("{e}") }
}

// It can't read a clock or a fresh random number, so the same options bring the same guests.
fn guests_of(options: Options) -> List<Guest> uses nothing {
  if options.seed is some(seed) { return guest.invite(seed) }
  if options.guests.is_empty() { return guest.regulars() }
  options.guests.map(text => guest.parse(text)) catch e { fail mistake("{e}") }
}

fn read_script(source: Path?) -> List<u8> {
  io.reader_or_stdin(source).read_all() catch e { fail io_failure("{e}") }
}

fn refuse_to_replace_script(source: Path?, out: Path?) {
  named = out else return
  is_script = would_replace(named, source else "/dev/stdin") catch e { fail io_failure("{e}") }
  if is_script {
    fail mistake("the output would replace the script, so choose another with -o")
  }
}

// Only an ordinary file is replaced. A pipe, a terminal or /dev/null can be both read and written.
fn would_replace(out: Path, source: Path) -> Bool {
  // An output that can't be looked at is reported after the script's mistakes, and isn't saved.
  found = io.stat(out) catch _ { return false }
  found is some(file) and file.kind is :file and io.is_same_file(out, source)
}

fn parse_script(directions: [u8]) -> Plot {
  script.parse(directions) catch e { fail mistake("{e}") }
}

fn refuse_if_too_long(dinner: Evening) {
  if recording.length(dinner) is none {
    fail mistake("that's over 13 hours, which is more than a WAV file holds")
  }
}

// Standard output goes by many names: /dev/stdout, a link to that, or the file after a `>`.
fn is_stdout(out: Path?) -> Bool {
  named = out else return true
  io.is_same_file(named, "/dev/stdout") catch e { fail io_failure("{e}") }
}

fn save_sound(dinner: Evening, out: Path?) {
  io.save_or_print(out, add => { _ = recording.write(dinner, add) }) catch e {
    fail io_failure("{e}")
  }
}

// The list mustn't end up in the sound.
fn print_list(dinner: Evening, sound_takes_stdout: Bool) {
  page = guest_list.text(dinner)
  if sound_takes_stdout {
    if Stderr.write(page) is :failed(_) { fail io_failure("the guest list was lost") }
  } else {
    io.write_stdout(page) catch e { fail io_failure("the guest list was lost: {e}") }
  }
}
