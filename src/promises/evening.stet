// What holds between the scenes of an evening, and between two evenings.
part of evening

// The stalk changes by just the guest whom the event names, so nobody comes or goes unannounced.
pub proof fn only_the_named_guest_moves(dinner: Evening, at: Size) {
  require 1 <= at < dinner.scene_count()

  claim if dinner.scene(at - 1) returns before and dinner.scene(at) returns now {
    match now.event {
      :opening => false
      :arrival(who, _) => who == before.places.size
        and now.places == before.places + [some(dinner.plot.guests[who].load)]
        and now.loads() == before.loads() + [dinner.plot.guests[who].load]
      :departure(who) => before.places[who] is not none
        and now.places == before.places[..who] + [none] + before.places[who + 1..]
      :move(who, route) => before.places[who]?.seat == route.from
        and now.places == plot.with_seat(before.places, who, route.to)
    }
  }
}

pub proof fn each_guest_comes_and_leaves_once(dinner: Evening, who: Size) {
  require who < dinner.plot.guests.size

  claim plot.arrivals_of(who, dinner.plot.cues) == 1 and plot.exits_of(who, dinner.plot.cues) == 1
}

// Whatever has gone before, an arrival raises none of the partials that are sounded.
pub proof fn no_arrival_raises_the_pitch(dinner: Evening, at: Size) {
  require 1 <= at < dinner.scene_count(), dinner.scene(at).event is :arrival(_, _)

  claim if voicing.partials(dinner.scene(at - 1).loads()) returns light
      and voicing.partials(dinner.scene(at).loads()) returns heavy {
    heavy.size == light.size
      and every rank in 0..light.size { heavy[rank].pitch <= light[rank].pitch }
  }

  only_the_named_guest_moves(dinner, at)
  if dinner.scene(at).event is :arrival(_, load) {
    voicing.an_arrival_raises_no_partial(
      dinner.scene(at - 1).loads(),
      dinner.scene(at).loads(),
      load,
    )
  }
}

// Without a script, each guest joins those who came before. Then they leave in the order that they
// came, and it ends when all have gone.
pub proof fn all_come_and_then_all_leave(guests: List<Guest>, call: Tune, at: Size) {
  require at <= 2 * guests.size

  claim if Plot.of(guests) returns arrivals and Evening(arrivals, call) returns dinner {
    dinner.scene_count() == 1 + 2 * guests.size
      and is_usual(dinner.scene(at), guests, at)
      and dinner.plot.cues[at].pause is none
  }

  if Plot.of(guests) returns arrivals and Evening(arrivals, call) returns dinner {
    everyone_departs(arrivals.places, guests.size)
    usual_scene(dinner, guests, at)
  }
}

pub proof fn a_heavier_guest_gets_no_shorter_pause(dinner: Evening, light: Size, heavy: Size) {
  require light < dinner.scene_count(), heavy < dinner.scene_count()
  require dinner.plot.cues[light].pause is none, dinner.plot.cues[heavy].pause is none

  claim if dinner.scene(light).event is :arrival(_, small)
      and dinner.scene(heavy).event is :arrival(_, large)
      and small.grams <= large.grams {
    dinner.scene(light).pause <= dinner.scene(heavy).pause
  }
}

// A cue holds no more of a guest than its load.
pub proof fn only_the_loads_set_a_scene(one: Evening, other: Evening, at: Size) {
  require one.call == other.call, one.plot.cues == other.plot.cues, at < one.scene_count()

  claim one.scene(at) == other.scene(at)
}

// If two evenings differ only in their tempos, they have the same pauses, and play the same keys
// with the same guests in the same seats, note for note.
pub proof fn a_tempo_changes_only_lengths(one: Evening, other: Evening, at: Size) {
  require one.call.score == other.call.score, differ_only_in_tempo(one.plot.cues, other.plot.cues)
  require at < one.scene_count()

  claim if one.scene(at) returns this and other.scene(at) returns that {
    this.event == that.event
      and this.pause == that.pause
      and this.places == that.places
      and this.notes.size == that.notes.size
      and every note in 0..this.notes.size {
        this.notes[note].key == that.notes[note].key
          and this.loads_during(note) == that.loads_during(note)
      }
  }

  // The note that she tries keeps its length too.
  claim if one.scene(at).event is :departure(_) and not one.scene(at).loads().is_empty() {
    one.scene(at).notes == other.scene(at).notes
  }

  places_ignore_tempos(one.plot.cues, other.plot.cues, at + 1)
}

spec fn is_usual(scene: Scene, guests: [Guest], at: Int) -> Bool {
  match scene.event {
    :opening => at == 0
    :arrival(who, _) => at == 1 + who
      and who < guests.size
      and scene.loads() == guests[..who + 1].map(guest => guest.load)
    :departure(who) => at == 1 + guests.size + who
      and who < guests.size
      and scene.loads() == guests[who + 1..].map(guest => guest.load)
    :move(_, _) => false
  }
}

spec fn differ_only_in_tempo(one: [Cue], other: [Cue]) -> Bool {
  one.size == other.size and every at, cue in one {
    cue.event == other[at].event and cue.pause == other[at].pause
  }
}
