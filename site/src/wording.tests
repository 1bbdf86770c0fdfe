import ./helpers { option_named }
import ./rules/advice as advice_rules
import ./rules/choices { Choices, Part }
import ./rules/kit { sample_kit }
import ./rules/offers { offers }
import ./rules/setup { Backdrop }
import ./rules/test_kits { Story, picked }

// Does what a button or the advice says, knowing only its words.
fn carry_out(words: Str, stuck: Plan, units: Units) -> Plan {
  var plan = copy stuck
  for sentence in (words.strip_suffix(".") else words).split_text(". ") {
    if sentence == "Put the backdrop on the {units.length(stuck.room.length)} wall" {
      plan.room = Room { ..stuck.room, length: stuck.room.width, width: stuck.room.length }
    } else if sentence.strip_prefix("Ask for a room at least ") is some(sizes) {
      for size in sizes.replace(" and ", ", ").split_text(", ") {
        grow(edit plan.room, size, units)
      }
    } else {
      (from, to) = (sentence.strip_prefix("Swap ") else panic("no such offer")).cut_text(" for ")
      written_in = if from.ends_with(" m paper") { Units.metric } else { units }
      taken = option_named(to else "", written_in, stuck.kit)
      given_up = stuck.choices.get(taken.part()) else panic("that part is open")
      expect name(given_up, written_in) == from

      // A swap only leaves her units for two rolls that look the same in them.
      expect (written_in != units) == (name(given_up, units) == name(taken, units))
      plan.choices = plan.choices.choosing(taken)
    }
  }

  plan
}

fn grow(edit room: Room, size: Str, units: Units) {
  (amount, direction) = size.cut_last(' ')
  cm = units.read(amount) else panic("{amount} isn't a length")
  side: Side = match direction else "" {
    "long" => :length
    "wide" => :width
    "high" => :height
    else => panic("a room can't be {size}")
  }

  expect cm > room.span(side)
  room = room.resized(side, cm)
}

// Nothing fits in this unless it's turned.
const shallow_room = Room { length: 240, width: 420, height: 260 }

test "an offer's words are enough to carry it out" (
  room: Room,
  story: Story,
  asked: Part,
  pick: u8,
) {
  hers = each(sample_kit, story.kit())
  others = story.choices(hers)
  option = picked(asked, pick, others, hers)
  stuck = Plan { room: each(room, shallow_room), choices: others.choosing(option), kit: hers }
  if stuck.status() != :conflict { return }
  for kept in [Choices {}, Choices {}.choosing(option)] {
    ways = offers(stuck, kept)
    buttons = ways.map(way => offer(stuck, way, :metric))
    expect buttons.map(words => carry_out(words, stuck, :metric)) == ways

    // The words are each button's key.
    expect Set.of(buttons).size == buttons.size
  }
}

// Most rooms that need advice are of about this size.
type SmallSpan = Int where 100 <= it <= 500

test "doing as the advice says makes her choices fit, and a centimetre less wouldn't" (
  length: SmallSpan,
  width: SmallSpan,
  height: SmallSpan,
  story: Story,
  asked: Part,
  pick: u8,
) {
  hers = each(sample_kit, story.kit())
  others = story.choices(hers)
  option = picked(asked, pick, others, hers)
  stuck = Plan { room: Room { length, width, height }, choices: others.choosing(option), kit: hers }
  if stuck.status() != :conflict { return }
  for kept in [Choices {}, Choices {}.choosing(option)] {
    advised = advice_rules.advice(stuck, kept) else continue
    expect carry_out(advice(stuck, advised, :metric), stuck, :metric) == advised
    expect carry_out(advice(stuck, advised, :imperial), stuck, :imperial).status() != :conflict
    for side in Side.all.filter(it => advised.room.span(it) > stuck.room.span(it)) {
      smaller = advised.room.resized(side, advised.room.span(side) - 1)
      expect Plan { ..advised, room: smaller }.status() == :conflict
    }
  }
}

test "advice names the sides in order, and rounds up in feet" {
  stuck = Plan { room: Room { length: 300, width: 200, height: 200 }, choices: Choices {} }
  way = Plan { ..stuck, room: Room { length: 331, width: 203, height: 201 } }
  expect advice(stuck, way, :imperial)
    == "Ask for a room at least 10 ft 11 in long, 6 ft 8 in wide and 6 ft 8 in high."
}

test "advice in feet tells apart two rolls that look the same" {
  stuck = Plan {
    room: Room { length: 500, width: 150, height: 250 },
    choices: Choices { backdrop: Backdrop(219) },
  }

  expect advice_rules.advice(stuck, Choices {}).map(way => advice(stuck, way, :imperial))
    == "Ask for a room at least 9 ft 2 in wide. Swap 2.19 m paper for 2.18 m paper."
}
