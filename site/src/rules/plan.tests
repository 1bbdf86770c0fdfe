import ./setup { Backdrop, Lens }

const blank = Plan { room: Room { length: 480, width: 320, height: 250 }, choices: Choices {} }

test "a draft is made ready, and shrinking the room puts it in conflict" {
  var plan = blank
  plan.apply(:choose(:lens(Lens(105))))
  expect plan.status() == :draft

  plan.apply(:accept_suggestions)
  accepted = Choices { framing: :shoulders, lens: Lens(105), backdrop: Backdrop(180), gap: :cm150 }
  expect (plan.status(), plan.choices) == (:ready, accepted)

  plan.apply(:resize(:length, 459))
  expect (plan.status(), plan.choices) == (:conflict, accepted)

  plan.apply(:reopen(:gap))
  expect plan.status() == :draft
}

test "choosing options in any order never leads to a dead end" (options: List<Option>) {
  var plan = blank
  for option in options { plan.apply(:choose(option)) }
  plan.apply(:accept_suggestions)
  expect plan.status() == :ready
}

test "changing the room leaves open parts open, and the other sides as they were" {
  choices = Choices { lens: Lens(85) }
  var plan = Plan { ..blank, choices }
  plan.apply(:turn)
  expect plan == Plan { room: Room { length: 320, width: 480, height: 250 }, choices }
  plan.apply(:resize(:width, 100))
  expect plan == Plan { room: Room { length: 320, width: 100, height: 250 }, choices }
}

test "suggestions that don't fit can't be accepted" {
  cupboard = Plan { ..blank, room: Room { length: 100, width: 100, height: 250 } }
  var plan = copy cupboard
  plan.apply(:accept_suggestions)
  expect plan == cupboard
}

test "four choices that fit are ready, from the tightest room to the largest" {
  choices = Choices { framing: :shoulders, lens: Lens(85), backdrop: Backdrop(136), gap: :cm150 }
  tightest = Room { length: 420, width: 196, height: 190 }
  expect Plan { room: each(tightest, room.largest_room), choices }.status() == :ready
}
