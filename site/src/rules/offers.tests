import ./advice { advice }
import ./kit { prime, sample_kit }
import ./room { largest_room }
import ./setup { Backdrop, Lens }
import ./test_kits { Story, kit_of }

// This needs a room that's 520 long and 196 wide.
const wanted = Choices {
  framing: :shoulders,
  lens: Lens(135),
  backdrop: Backdrop(136),
  gap: :cm150,
}

fn offers_in(room: Room, kept: Choices = Choices {}) -> List<Plan> {
  offers(Plan { room, choices: wanted }, kept)
}

fn advised(room: Room) -> Plan? { advice(Plan { room, choices: wanted }, Choices {}) }

test "each choice that could give way is moved as little as it can be" {
  room = Room { length: 470, width: 300, height: 250 }
  expect offers_in(room) == [
    Plan { room, choices: Choices { ..wanted, framing: :headshot } },
    Plan { room, choices: Choices { ..wanted, lens: Lens(105) } },
    Plan { room, choices: Choices { ..wanted, gap: :cm100 } },
  ]

  expect advised(room) == Plan { room: Room { ..room, length: 520 }, choices: wanted }
}

test "turning the room comes first, when it's enough" {
  expect offers_in(Room { length: 300, width: 520, height: 250 }).first()
    == Plan { room: Room { length: 520, width: 300, height: 250 }, choices: wanted }
}

test "several choices give way together when one isn't enough" {
  room = Room { length: 257, width: 200, height: 250 }
  expect offers_in(room).first()
    == Plan { room, choices: Choices { ..wanted, lens: Lens(50), gap: :cm50 } }
}

test "in a cupboard, the only way out is another room" {
  cupboard = Room { length: 100, width: 100, height: 250 }
  expect offers_in(cupboard).is_empty()
  expect advised(cupboard)
    == Plan { room: Room { length: 520, width: 196, height: 250 }, choices: wanted }
}

test "any of the sample's options can be had, and the ways out keep it and leave open parts open" (
  room: Room,
  others: Choices,
  asked: Part,
  pick: u8,
) {
  option = asked.options(Choices {}, sample_kit)[pick % 6]
  choices = others.choosing(option)
  (plan, kept) = (Plan { room, choices }, Choices {}.choosing(option))
  var ways = offers(plan, kept)
  if advice(plan, kept) is some(larger) { ways.push(larger) }
  expect not ways.is_empty()
  for way in ways {
    expect way.choices.get(option.part()) == option
    expect Part.all.all(part => (way.choices.get(part) is none) == (choices.get(part) is none))
  }
}

fn parts_given_up(before: Choices, after: Choices) -> List<Part> {
  Part.all.filter(part => before.get(part) is not none and before.get(part) != after.get(part))
}

// Most conflicts that a swap can mend are in rooms of about this size.
type OfficeSpan = Int where 200 <= it <= 600

test "the swaps on offer give up just the smallest sets of choices that would do" (
  length: OfficeSpan,
  width: OfficeSpan,
  setup: Setup,
  opened: Part?,
  story: Story,
  pick: u16,
) {
  room = Room { length, width, height: 250 }
  hers = each(sample_kit, story.kit())
  owned = owned_setups(Choices {}, hers)
  whole = Choices.of(each(setup, owned[Int(pick) % owned.size]))
  choices = if opened is some(part) { whole.without(part) } else { whole }
  offered = offers(Plan { room, choices, kit: hers }, Choices {})
    .filter(way => way.room == room)
    .map(way => parts_given_up(choices, way.choices))

  for other in owned.filter(other => fits(other, room)) {
    would_do = parts_given_up(choices, Choices.of(other))
    expect offered.any(parts => parts.all(part => would_do.has(part)))
    expect offered.all(parts => parts == would_do or not would_do.all(part => parts.has(part)))
  }
}

test "a lens that has left the kit is swapped for the nearest in order, and not in millimetres" {
  choices = Choices { ..wanted, lens: Lens(100), backdrop: Backdrop(180) }
  (lenses, nearest) = each(([50, 105, 135], 50), ([135, 105, 200], 105), ([50, 85, 105], 85))
  plan = Plan { room: largest_room, choices, kit: kit_of(lenses.map(mm => prime(mm)), [180]) }
  expect offers(plan, Choices {})
    == [Plan { ..plan, choices: Choices { ..choices, lens: Lens(nearest) } }]
  expect advice(plan, Choices {}) is none
}
