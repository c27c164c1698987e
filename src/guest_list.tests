import ./fixtures { UpToFourLoads }
import ./script
import ./tune

// The proof says that each guest is listed, but not how often, or in what order.
test "each guest enters once and exits once, in the order that they came" (loads: UpToFourLoads) {
  guests = List.filled_by(loads.size, at => Guest { name: "no{at}", excuse: "no", load: loads[at] })
  page = text(Evening(plot.Plot.of(guests), tune.parse("A2", 60)))
  var moves = List<Text>()
  for line in page.lines() {
    if line.words().list() is [_, "Enter" | "Exit", ..] {
      moves.push(line.words().list()[1..3].join(" ").trim_suffix("."))
    }
  }

  expect moves == guests.map(one => "Enter {one.name}") + guests.map(one => "Exit {one.name}")
  expect page.count("Inedible: ") == guests.size
}

test "identical guests are each listed once, and each leaves once" {
  story = script.parse("enter crab\nenter crab\nmove crab@88\nexit crab\nenter crab")
  page = text(Evening(story, tune.parse("A2", 60)))
  expect ["Enter crab", "Inedible: ", "Exit crab"].map(words => page.count(words)) == [3, 3, 3]
  expect page.ends_with("Guests: 3. Edible: 0.\n")
}
