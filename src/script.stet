// Reads a script, which has one direction on each line.
import ./guest { GuestError }
import ./plot { Plot }

pub data Mistake { line_number: Int, problem: Problem }

pub type Problem = not_utf8 | not_a_direction(Text) | bad_guest(GuestError) | not_aboard(Text)

pub Mistake is Shown {
  fn text(self) -> Text {
    message = match @problem {
      :not_utf8 => "a script has to be UTF-8"
      :not_a_direction(word) => "expected enter or exit, but found '{word}'"
      :bad_guest(error) => "{error}"
      :not_aboard(name) => "nobody called '{name}' is aboard"
    }

    "line {@line_number}: {message}"
  }
}

type Director {
  plot: Plot,
  // Those aboard who answer to each name, earliest first.
  namesakes: Map<Text, Deque<Size>> = Map(),
}

const byte_order_mark = "\u{feff}"

// Fails with the first mistake.
pub fn parse(script: [u8]) -> Plot uses nothing {
  var director = Director { plot: Plot.new() }
  for at, written in (script.strip_prefix(byte_order_mark) else script).lines() {
    line = written.trim()
    if line.is_empty() or line.starts_with("#") { continue }
    director.follow(line) catch e {
      problem = match e {
        Problem(problem) => problem
        GuestError(error) => :bad_guest(error)
      }

      fail Mistake { line_number: at + 1, problem }
    }
  }

  director.plot
}

fn Director.follow(edit self, line: [u8]) {
  direction = line.utf8() else fail Problem.not_utf8
  word = direction.words().first() else panic("the line isn't blank")
  rest = direction[word.size..].trim()
  match word {
    "enter" => @enter(rest)
    "exit" => @exit(rest)
    else => fail Problem.not_a_direction(word)
  }
}

fn Director.enter(edit self, text: Str) {
  newcomer = guest.parse(text)
  @namesakes.get_or_insert(guest.key_of(newcomer.name), Deque()).push_back(@plot.guests.size)
  @plot.enter(newcomer)
}

fn Director.exit(edit self, name: Str) {
  edit namesakes = @namesakes.get(guest.key_of(name)) else fail Problem.not_aboard(name)
  who = namesakes.pop_front() else fail Problem.not_aboard(name)
  @plot.exit(who)
}
