import ./helpers { option_named }
import ./rules/choices { Choices }
import ./rules/ways_out { ways_out }

// Does what a button says, knowing only its words.
fn carry_out(words: Str, stuck: Plan) -> Plan {
  var plan = copy stuck
  for sentence in words.split_text(". ") {
    if sentence == "Put the backdrop on the {Units.metric.length(stuck.room.length)} wall" {
      plan.room = Room { ..stuck.room, length: stuck.room.width, width: stuck.room.length }
    } else if sentence.strip_prefix("Get a room that's ") is some(gains) {
      for gain in gains.replace(" and ", ", ").split_text(", ") { grow(edit plan.room, gain) }
    } else {
      (from, to) = (sentence.strip_prefix("Swap ") else panic("no such offer")).cut_text(" for ")
      expect stuck.choices.get(option_named(from).part()) == option_named(from)
      plan.choices = plan.choices.choosing(option_named(to else ""))
    }
  }

  plan
}

fn grow(edit room: Room, gain: Str) {
  (amount, direction) = gain.cut_last(' ')
  cm = Units.metric.read(amount) else panic("{amount} isn't a length")
  match direction else "" {
    "longer" => room.length += cm
    "wider" => room.width += cm
    "higher" => room.height += cm
    else => panic("a room can't be {gain}")
  }
}

// Nothing fits in this unless it's turned.
const shallow_room = Room { length: 240, width: 420, height: 260 }

test "an offer's words are enough to carry it out" (room: Room, others: Choices, option: Option) {
  stuck = Plan { room: each(room, shallow_room), choices: others.choosing(option) }
  if stuck.status() != :conflict { return }
  for kept in [Choices {}, Choices {}.choosing(option)] {
    ways = ways_out(stuck, kept)
    buttons = ways.map(way => offer(stuck, way, :metric))
    expect buttons.map(words => carry_out(words, stuck)) == ways

    // The words are each button's key.
    expect Set.of(buttons).size == buttons.size
  }
}

test "an offer of a larger room names each side, and rounds up in feet" {
  stuck = Plan { room: Room { length: 300, width: 200, height: 200 }, choices: Choices {} }
  way = Plan { ..stuck, room: Room { length: 331, width: 203, height: 201 } }
  expect offer(stuck, way, :imperial)
    == "Get a room that's 1 ft 1 in longer, 2 in wider and 1 in higher"
}
