// These tests run the real main on a simulated machine.
import server/scenarios { CommandResult, read_file, read_file_bytes, run_command, write_file }
import ./fixtures { OneToFourLoads }
import ./listener

fn with_tool(scene: fn()) { scenarios.run(main, autostart: false, scene) }

fn run_script(script: Str, arguments: Str = "") -> CommandResult {
  write_file("evening.txt", script)
  run_command("--script evening.txt {arguments}")
}

const expected_lists = embed "../test/lists/"

// A run that succeeds, and prints test/lists/NAME.txt.
fn listing(name: Str) -> CommandResult {
  (_, page) = expected_lists.first_where(((file, _)) => file == "{name}.txt")
    else panic("there's no such list")
  CommandResult { stdout: page.utf8_lossy() }
}

fn refusal(message: Str) -> CommandResult {
  CommandResult { exit_code: 2, stderr: "anglerfish: {message}\n" }
}

fn saved(name: Str) -> List<u8> { read_file_bytes(name) else panic("it was just written") }

fn recording_of(arguments: Str) -> List<u8> {
  expect run_command("{arguments} -o a.wav").exit_code == 0
  saved("a.wav")
}

// Places in a recording are counted in bytes. They're worked out from the rules, and not by the
// code.
const header_size = 44
const second = 2 * 44_100
const opening_pause = second / 5
const move_pause = second / 2
const bare_stalk_pause = 3 * second / 2
const opening_start = header_size + opening_pause

fn arrival_pause(grams: Int) -> Int { second / 2 + grams.isqrt() * second / 20 }

// The tune's end gets a second more.
fn tune_size(beats: Int, tempo: Int = 180) -> Int { beats * 60 * second / tempo + second }

fn opening_of(file: [u8], beats: Int, tempo: Int) -> List<u8> {
  copy file[opening_start..][..tune_size(beats, tempo)]
}

// The strongest tone of a tune of one note, which starts at this byte.
fn hertz_at(file: [u8], start: Int) -> F64 {
  bytes = file[start..][..tune_size(beats: 1)]
  listener.strongest_hertz(List.filled_by(bytes.size / 2, at => {
    i16.wrap(bytes.le16(2 * at) else panic("a sample has two bytes"))
  }))
}

// ---- The recording ----

test "the recording is as long as its header says" with scenarios {
  with_tool(() => {
    expect run_command("--tune 'A2 . C3' --tempo 600").exit_code == 0
    file = saved("dinner.wav")
    expect file.starts_with("RIFF") and Int(file.le32(4) else 0) == file.size - 8
    expect Int(file.le32(40) else 0) == file.size - header_size
  })
}

test "when all have left, the opening returns exactly" with scenarios {
  guests = each("", "-g limpet", "-g sponge@1,weight=500 -g crab@100 -g crab@100")
  with_tool(() => {
    file = recording_of("--tune 'A2 . C3' --tempo 600 {guests}")
    opening = opening_of(file, beats: 3, tempo: 600)
    expect opening.count(byte => byte != 0) > 90_000
    expect file.ends_with(opening)
  })
}

// The proof stops at the function that writes the file, so this goes through the whole command.
test "whoever came, the saved file ends with the opening" (loads: OneToFourLoads) with scenarios {
  guests = loads.map(load => "-g Maud@{load.seat},weight={load.grams},softness={load.softness}")
  with_tool(() => {
    file = recording_of("--tune A2 --tempo 1000 {guests.join(" ")}")
    opening = opening_of(file, beats: 1, tempo: 1000)
    expect opening.count(byte => byte != 0) > 85_000
    expect file.size > 3 * opening.size and file.ends_with(opening)
  })
}

test "a guest's weight, softness and seat change the sound, and its name doesn't" with scenarios {
  with_tool(() => {
    crab = recording_of("-t A2 -g crab")
    expect recording_of("-t A2 -g Maud@88,weight=70,softness=0") == crab
    for other in ["crab@87", "crab,weight=71", "crab,softness=1"] {
      expect recording_of("-t A2 -g {other}") != crab
    }
  })
}

test "a sea cucumber that joins a soft guest near the root doesn't lift the thud" with scenarios {
  (note, soft, cucumber) = each(
    ("A2", "crab@13,weight=500,softness=55", "sea-cucumber@7"),
    ("A2", "crab@13,weight=334,softness=48", "sea-cucumber@8,weight=188"),
    ("A3", "sea-pig@26", "sea-cucumber@9"),
    ("G6", "crab@11,weight=300,softness=47", "sea-cucumber@3"),
  )
  before = opening_start + tune_size(beats: 1) + arrival_pause(guest.parse(soft).load.grams)
  after = before + tune_size(beats: 1) + arrival_pause(guest.parse(cucumber).load.grams)
  with_tool(() => {
    file = recording_of("-t {note} -g {soft} -g {cucumber}")
    expect hertz_at(file, after) <= hertz_at(file, before)
  })
}

// ---- The guest list ----

test "with no options, the regulars come and none is edible" with scenarios {
  with_tool(() => { expect run_command("") == listing("regulars") })
}

test "chosen guests are listed in order, each as inedible" with scenarios {
  with_tool(() => {
    lines = run_command("-t A2 -g urchin@1 -g Maud@100,weight=1,softness=7").stdout
    expect lines.contains(
      "Enter urchin (90 g, softness 6), taking seat 1.\n       Inedible: tried one once."
    )
    expect lines.contains(
      "taking seat 100.\n       Inedible: she doesn't eat strangers.\n       ><(((\">O------------------o*"
    )
    expect lines.ends_with("Guests: 2. Edible: 0.\n")
  })
}

test "a clang, a plunk and a stranger are listed" with scenarios {
  guests = "-g crab@2 -g 'Aunt Maud@40,weight=12,softness=60' -g Brittle_Star@100,weight=19"
  with_tool(() => {
    expect run_command("-t 'Bb2 . - C#3 -' --tempo 97 {guests}") == listing("clang_and_plunk")
  })
}

test "a soft guest is listed as a thud, even at a seat that an overtone leaves still"
    with scenarios {
  with_tool(() => {
    expect run_command("-t A2 -g sea-cucumber@59") == listing("sea_cucumber_at_59")
    expect run_command("-t A2 -g sea-cucumber@41") == listing("sea_cucumber_at_41")
    expect run_command("-g sponge") == listing("sponge")
    expect run_command("-t A2 -g sea-pig@69") == listing("sea_pig_at_69")
    expect run_command("-t 'C3 E3 G3 -' --tempo 120 -g hagfish@83") == listing("hagfish_at_83")
  })
}

test "a thud that's put in focus keeps its verdict and its ring in the list" with scenarios {
  with_tool(() => {
    expect run_command("-t A2 -g crab@13,weight=334,softness=48 -g sea-cucumber@8,weight=188")
      == listing("soft_crab_by_root")
    expect run_command("-t A3 -g sea-pig@26 -g sea-cucumber@9") == listing("sea_pig_by_root")
  })
}

test "a heap of jelly is listed as a thud that rings longer as it deepens" with scenarios {
  with_tool(() => {
    expect run_command("-t A2" + " -g sea-cucumber@100,weight=500".repeat(4))
      == listing("heap_of_jelly")
  })
}

test "the list's times stay in line past ten minutes" with scenarios {
  moves = "pause 60\nmove urchin@5\npause 59.99\nmove\turchin@45\n".repeat(5)
  with_tool(() => {
    expect run_script("\u{feff}tempo\t090\nenter urchin\n{moves}", "-t A2")
      == listing("ten_minutes")
  })
}

// ---- Seeds ----

test "a seed's guests are listed" with scenarios {
  with_tool(() => { expect run_command("--seed 7") == listing("seed_7") })
}

test "a seed always invites the same guests, and another seed invites others" with scenarios {
  with_tool(() => {
    first = recording_of("-t A2 --seed 7")
    expect recording_of("-t A2 --seed 7") == first
    expect recording_of("-t A2 --seed 8") != first
    expect run_command("--seed 7 -g crab")
      == refusal("choose the guests with --guest or with --seed, but not both (see --help)")
  })
}

// ---- A script's comings, goings and moves ----

test "with no directions, she plays the opening alone" with scenarios {
  with_tool(() => {
    expect run_script(each("", "# Nobody at all.\n\n")) == CommandResult {
      stdout: """
        NOBODY EDIBLE CAME

         0:00  She calls dinner.
               ><(((">--------------------*  lovely: in tune, rings 2.2 s

         0:06  Guests: 0. Edible: 0.

        """,
    }
  })
}

test "a script of arrivals is the same as those guests by --guest" (loads: OneToFourLoads)
    with scenarios {
  guests = loads.map(load => "Maud@{load.seat},weight={load.grams},softness={load.softness}")
  with_tool(() => {
    chosen = run_command("-t A2 --tempo 1000 -o a.wav -g {guests.join(" -g ")}")
    script = "enter {guests.join("\nenter ")}"
    expect chosen.exit_code == 0
    expect run_command("-t A2 --tempo 1000 -o b.wav --script -", input: script) == chosen
    expect saved("a.wav") == saved("b.wav")
  })
}

test "a script sends one guest away, and the rest leave when it ends" with scenarios {
  with_tool(() => {
    expect run_script(
      "enter limpet\nenter limpet\nenter sea cucumber\nexit Sea_Cucumber\n",
      "-t A2",
    ) == listing("namesakes")
  })
}

test "the crab leaves, and comes back after a long pause" with scenarios {
  script = """
    # The crab won't take a hint.
    enter limpet
    enter crab
    exit crab
    exit limpet

      pause 4.5
    enter crab
    enter sea-cucumber

    """
  with_tool(() => { expect run_script(script) == listing("encore") })
}

test "a guest who is moved sounds like one who entered there" with scenarios {
  with_tool(() => {
    entered = recording_of("-t A2 -g crab@20")
    ran = run_script("enter crab\nmove CRAB@20", "-t A2 -o b.wav")
    expect ran.stdout.contains(
      " 0:03  Now crab moves from seat 88 to 20.\n       ><(((\">---O----------------*  a clang"
    )

    // Both end with the crab's twang, a wait and the opening.
    moved = saved("b.wav")
    twang_size = tune_size(beats: 1)
    expect moved.ends_with(entered.last_items(twang_size + bare_stalk_pause + twang_size))
    expect moved.size == entered.size + move_pause + twang_size
  })
}

test "moves and creeps are listed, under the names that the guests came with" with scenarios {
  alone = "enter crab\ncreep crab@20\npause 0.1\nmove crab@100\npause 12\nexit crab\n"
  in_company = """
    enter crab@30
    enter Aunt Maud@60,weight=20,softness=10
    enter crab@90,weight=10
    move CRAB@95
    creep aunt-maud@60
    exit crab
    move crab@10
    """
  with_tool(() => {
    expect run_script(alone, "-t 'A2 - E3 . A3' --tempo 120") == listing("creep_alone")
    expect run_command("--script - -t 'A2 E3'", input: in_company) == listing("creep_in_company")
  })
}

// ---- A script's tempos ----

test "a tempo moves the times in the list, and has no entry of its own" with scenarios {
  frantic = """
    # She panics, and then loses heart.
    enter limpet
    tempo 360
    enter crab
    enter barnacle
    tempo 70
    enter sea-cucumber
    tempo 180
    move crab@20

    """
  slow_creep = "enter crab\npause 3\ntempo 20\ncreep crab@20\n"
    + "tempo 1000\nmove crab@100\ntempo 120\nenter limpet\n"
  dragging = "tempo 500\ntempo 30\nenter limpet\nenter crab\n"
    + "exit crab\nmove limpet@95\ntempo 180\nenter urchin"
  with_tool(() => {
    expect run_script(frantic) == listing("tempo_frantic")
    expect run_script(slow_creep, "-t 'A2 - E3 . A3' --tempo 120") == listing("tempo_slow_creep")
    expect run_command("--script - -t 'A2 E3'", input: dragging) == listing("tempo_dragging")
  })
}

test "a bare stalk plays the opening at any tempo, which then goes on" with scenarios {
  with_tool(() => {
    write_file("evening.txt", "tempo 150\nenter crab\nexit crab\nenter crab")
    directed = recording_of("-t 'A2 - . C3' --tempo 600 --script evening.txt")
    quick = recording_of("-t 'A2 - . C3' --tempo 600 -g crab")
    slow = recording_of("-t 'A2 - . C3' --tempo 150 -g crab")

    // The visit is the crab's pause, his tune and the wait after he has gone.
    slow_size = tune_size(beats: 4, tempo: 150)
    visit = slow[opening_start + slow_size..slow.size - slow_size]
    opening = opening_of(quick, beats: 4, tempo: 600)
    silence = quick[header_size..opening_start]
    expect directed[header_size..] == concat([silence, opening, visit, opening, visit, opening])
  })
}

// ---- A script's line ends ----

test "a script whose lines end in LF is followed" with scenarios {
  with_tool(() => {
    expect run_script("enter limpet\nenter crab\nexit limpet\n", "-t A2") == listing("line_ends_lf")
  })
}

test "a script whose lines end in CR is followed" with scenarios {
  with_tool(() => {
    expect run_command("--script - -o a.wav", input: "# evening\renter crab\r")
      == listing("line_ends_cr")
    expect run_command("-g crab -o b.wav") == listing("line_ends_cr")
    expect saved("a.wav") == saved("b.wav")
  })
}

test "a script with all three kinds of line end is followed, and its lines are counted"
    with scenarios {
  mixed = "enter limpet\rpause 2\r\n# He is slow.\rtempo 90\nenter crab\r\rexit limpet"
  plain = "enter limpet\npause 2\ntempo 90\nenter crab\nexit limpet"
  with_tool(() => {
    expect run_script(mixed, "-t 'A2 E3' -o a.wav") == listing("line_ends_mixed")
    expect run_script(plain, "-t 'A2 E3' -o b.wav") == listing("line_ends_mixed")
    expect saved("a.wav") == saved("b.wav")

    expect run_script("# evening\r\nenter crab\r\rexit crab\ndance\r").stderr.contains("line 5:")
  })
}

// ---- Failures ----

test "a mistake is explained, and nothing is written" with scenarios {
  with_tool(() => {
    expect run_command("--tune '. A2'") == refusal("a tune has to begin with a note, such as A2")
    expect run_command("--tune 'A2 H2'")
      == refusal("'H2' isn't a note from C1 to B6 (such as F#3 or Bb2), a - or a .")
    expect run_command("-g crab@0")
      == refusal("a seat is a whole number from 1 (the root) to 100 (the tip)")
    expect run_command("-g crob").stderr.contains("or ask one of: limpet, barnacle, brittle-star")
    expect run_command("--tempo 0").exit_code == 2
    expect run_command("--tempo 20 --tune 'A2{" -".repeat(17_000)}'")
      == refusal("that's over 13 hours, which is more than a WAV file holds")
    expect read_file_bytes("dinner.wav") is none
  })
}

test "a script that's wrong, too long or can't be read writes nothing" with scenarios {
  with_tool(() => {
    expect run_script("enter crab\n", each("--seed 7", "-g crab", "--seed 7 -g crab")) == refusal(
      "--script chooses the guests, so it can't be used with --guest or --seed (see --help)"
    )
    expect run_script("enter crab\nexit limpet")
      == refusal("line 2: nobody called 'limpet' is aboard")
    expect run_script("enter crab\nexit crab\n".repeat(4000))
      == refusal("that's over 13 hours, which is more than a WAV file holds")
    expect run_command("--script missing.txt") == CommandResult {
      exit_code: 1,
      stderr: "anglerfish: \"missing.txt\": no such file or folder\n",
    }

    expect read_file_bytes("dinner.wav") is none
  })
}

test "a script whose tempos are wrong, or make it too long, writes nothing" with scenarios {
  with_tool(() => {
    expect run_script("enter crab\ntempo 1001\nenter limpet\n")
      == refusal("line 2: a tempo is from 20 to 1000 beats a minute, written in digits alone")
    expect run_script("enter crab\npause 2\ntempo 180\n# Nothing follows.\n")
      == refusal("line 2: a pause can't end the script")
    expect run_script("pause 1\ntempo 180\npause 2\nenter crab\n")
      == refusal("line 3: a pause can't follow another")
    expect run_script(
      "enter limpet\ntempo 20\n" + "move limpet@50\n".repeat(60) + "tempo 1000\nmove limpet@70\n",
      "-t 'A2{" .".repeat(299)}' --tempo 1000",
    ) == refusal("that's over 13 hours, which is more than a WAV file holds")
    expect read_file_bytes("dinner.wav") is none
  })
}

test "the sound isn't saved over the script, even one with a mistake" with scenarios {
  (name, out) =
    each(("evening.txt", "-o evening.txt"), ("evening.txt", "-o ./evening.txt"), ("dinner.wav", ""))
  script = each("enter limpet\nenter crab\nexit limpet\n", "dance\n", "")
  with_tool(() => {
    write_file(name, script)
    ran = run_command("--script {name} -t A2 {out}")
    expect read_file(name) == script
    expect ran == refusal("the output would replace the script, so choose another with -o")
  })
}

test "a file that can't be written is reported" with scenarios {
  with_tool(() => {
    expect run_command("--tune A2 -o nowhere/a.wav") == CommandResult {
      exit_code: 1,
      stderr: "anglerfish: \"nowhere/a.wav\": no such file or folder\n",
    }
  })
}

// Each command has two things wrong with it.
test "only the first failure is reported, in a fixed order" with scenarios {
  too_long = "--tempo 20 -t 'A2{" -".repeat(17_000)}'"
  (arguments, exit_code, first) = each(
    ("--tempo 0 -t H2", 2, "--tempo"),
    ("-t H2 -g crob", 2, "'H2'"),
    ("-t H2 --script missing.txt", 2, "'H2'"),
    ("-t 'A2 H2' --script evening.txt -o evening.txt", 2, "'H2'"),
    ("-g crob@5,weight=3 {too_long}", 2, "'crob'"),
    ("--script missing.txt -o missing.txt", 1, "missing.txt"),
    ("--script evening.txt -o evening.txt", 2, "would replace the script"),
    ("--script evening.txt {too_long}", 2, "line 1:"),
    ("{too_long} -o nowhere/a.wav", 2, "13 hours"),
  )
  with_tool(() => {
    write_file("evening.txt", "dance\n")
    ran = run_command(arguments)
    expect ran.exit_code == exit_code and ran.stdout == ""
    expect ran.stderr.contains(first) and ran.stderr.lines().size == 1
    expect read_file("evening.txt") == "dance\n"
    expect read_file_bytes("dinner.wav") is none and read_file_bytes("missing.txt") is none
  })
}
