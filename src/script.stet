// Reads a script, which has one direction on each line.
import ./guest { GuestError }
import ./plot { Plot }
import ./tune { Tempo }
import ./twang { sample_rate }

pub data Mistake { line_number: Int, problem: Problem }

pub type Problem =
  | not_utf8
  | not_a_direction(Text)
  | bad_guest(GuestError)
  | not_aboard(Text)
  | no_seat
  | bad_pause
  | second_pause
  | last_pause
  | bad_tempo

pub Mistake is Shown {
  fn text(self) -> Text {
    message = match @problem {
      :not_utf8 => "a script has to be UTF-8"
      :not_a_direction(word) =>
        "expected enter, exit, move, creep, pause or tempo, but found '{word}'"
      :bad_guest(error) => "{error}"
      :not_aboard(name) => "nobody called '{name}' is aboard"
      :no_seat => "expected NAME@SEAT, as in crab@40"
      :bad_pause => "a pause is from 0.1 to 60 seconds, written like 2, 0.5 or 1.25"
      :second_pause => "a pause can't follow another"
      :last_pause => "a pause can't end the script"
      :bad_tempo => "a tempo is from 20 to 1000 beats a minute, written in digits alone"
    }

    "line {@line_number}: {message}"
  }
}

type Director {
  plot: Plot,
  // Those aboard who answer to each name, earliest first.
  namesakes: Map<Text, Deque<Size>> = Map(),
  pause: Size? = none,  // In samples, for the next event.
  pause_line_number: Int = 0,
  tempo: Tempo? = none,  // For every event from here on.
}

const byte_order_mark = "\u{feff}"
const line_ends = ascii_set("\r\n")

// Fails with the first mistake.
pub fn parse(script: [u8]) -> Plot uses nothing {
  var director = Director { plot: Plot.new() }

  // A line ends with CR LF, or with either alone.
  text = (script.strip_prefix(byte_order_mark) else script).replace("\r\n", "\n")
  for at, written in text.split_in(line_ends) {
    line = written.trim()
    if line.is_empty() or line.starts_with("#") { continue }
    director.follow(line, at + 1) catch e {
      problem = match e {
        Problem(problem) => problem
        GuestError(error) => :bad_guest(error)
      }

      fail Mistake { line_number: at + 1, problem }
    }
  }

  if director.pause is not none {
    fail Mistake { line_number: director.pause_line_number, problem: :last_pause }
  }

  director.plot
}

fn Director.follow(edit self, line: [u8], line_number: Int) {
  direction = line.utf8() else fail Problem.not_utf8
  word = direction.words().first() else panic("the line isn't blank")
  rest = direction[word.size..].trim()
  match word {
    "enter" => @enter(rest)
    "exit" => @exit(rest)
    "move" => @move(rest, is_creep: false)
    "creep" => @move(rest, is_creep: true)
    "pause" if @pause is not none => fail Problem.second_pause
    "pause" => {
      @pause = parse_pause(rest) else fail Problem.bad_pause
      @pause_line_number = line_number
    }
    "tempo" => @tempo = parse_tempo(rest) else fail Problem.bad_tempo
    else => fail Problem.not_a_direction(word)
  }
}

fn Director.enter(edit self, text: Str) {
  newcomer = guest.parse(text)
  @namesakes.get_or_insert(guest.key_of(newcomer.name), Deque()).push_back(@plot.guests.size)
  @plot.enter(newcomer, @pause.take(), @tempo)
}

fn Director.exit(edit self, name: Str) {
  edit namesakes = @namesakes.get(guest.key_of(name)) else fail Problem.not_aboard(name)
  who = namesakes.pop_front() else fail Problem.not_aboard(name)
  @plot.exit(who, @pause.take())
}

fn Director.move(edit self, text: Str, is_creep: Bool) {
  (written_name, some(digits)) = text.cut('@') else fail Problem.no_seat
  name = written_name.trim()
  who = @namesakes.get(guest.key_of(name))?.first() else fail Problem.not_aboard(name)
  @plot.move(who, guest.parse_seat(digits), is_creep, @pause.take(), @tempo)
}

// Reads seconds, with two decimals at most, and returns samples.
fn parse_pause(text: Str) -> Size? {
  claim if result is some(samples) { sample_rate / 10 <= samples <= 60 * sample_rate }

  (whole, fraction) = text.cut('.')
  decimals = fraction else "0"
  if whole.is_empty() or decimals.is_empty() or decimals.size > 2 { return none }
  hundredths = try "{whole}{decimals.pad_end(2, '0')}".parse_digits(10)
  if 10 <= hundredths <= 6000 { hundredths * sample_rate / 100 } else { none }
}

fn parse_tempo(text: Str) -> Tempo? { Tempo.of(try text.parse_digits(10)) }
