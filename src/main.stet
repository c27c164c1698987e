import cli
import io
import system
import ./recording
import ./tune
import ./wav

// Records an anglerfish playing her dinner call, while inedible guests settle on her lure.
data Options {
  out: cli.FileOrDash?,     // the WAV file to write, or - for standard output (default dinner.wav)
  tune: Text?,              // a word for each beat: a note such as F#3, - to hold it, or . to rest
  tempo: tune.Tempo = 180,  // beats a minute
}

Options is cli.Cli { out as "-o --out FILE", tune as "-t --tune NOTES" }

fn report(exit_code: u8, message: Str) -> u8 {
  io.report(exit_code, "anglerfish: {system.unquoted_line(message)}")
}

fn main() -> u8 {
  options = cli.read<Options>("anglerfish") catch e { return cli.report(e) }
  notes = tune.parse(options.tune else tune.dinner_call, options.tempo) catch e {
    return report(2, "{e}")
  }

  if recording.length(notes) > wav.max_samples {
    return report(2, "that's over 13 hours, which is more than a WAV file holds")
  }

  path: Path? = if options.out is some(out) { out.path() } else { "dinner.wav" }
  io.save_or_print(path, add => recording.write(notes, add)) catch e { return report(1, "{e}") }

  0
}
