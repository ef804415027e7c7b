// The terms that the claims in session.stet use. Nothing here is run by the program.
part of session

// The command asks for this move, and it's legal.
spec fn Session.is_asked_for(self, command: Command?, move: Move) -> Bool {
  command is some(:play(request)) and could_mean(@state, @choices, request, move)
}

spec fn Session.is_asked_to_change(self, command: Command?) -> Bool {
  command is some(:undo) or any move: Move { @is_asked_for(command, move) }
}

// The table, the turn, a list that's waiting, Ama's generator and the moves that stand are all as
// they were.
spec fn has_stood_still(before: Session, after: Session) -> Bool {
  identical(after, Session { ..before, has_quit: after.has_quit })
}

// A cut or a pick-up has brought up a list of choices, and all else waits.
spec fn has_listed(before: Session, after: Session, command: Command?) -> Bool {
  identical(after, Session { ..before, choices: after.choices })
    and command is not some(:play(:choose(_)))
    and after.choices.size > 1
}

// If there was a choice with this number, the player got its very piece, as its panel.
spec fn has_got_choice(before: Session, after: Session, number: Int) -> Bool {
  pick = before.choices.get(number - 1)?.pick else return true
  has_gained(before.state, after.state, pick)
}

// The pick is the first panel that was taken between the two positions.
spec fn has_gained(before: Game, after: Game, pick: Pick) -> Bool {
  (before.bolt.panels + [Taken { piece: pick.piece, need: pick.need }]).is_prefix_of(
    after.bolt.panels
  )
}

// One more move stands, and its checkpoint has the table and the generator from before it.
spec fn has_moved_on(before: Session, after: Session) -> Bool {
  after.earlier.last() is some(point)
    and identical(point.state, before.state)
    and identical(point.rng, before.rng)
    and identical(after.earlier[..after.earlier.size - 1], before.earlier[..])
    and after.skill == before.skill
    and after.moves_taken_back == before.moves_taken_back
}

// With a list waiting, `undo` only drops it. Otherwise it goes back a move, if there is one.
spec fn has_undone(before: Session, after: Session) -> Bool {
  if before.choices.is_empty() and not before.earlier.is_empty() {
    has_gone_back(before, after)
  } else {
    identical(after, Session { ..before, choices: [] })
  }
}

// Everything is as it was before the last move that stood, apart from the count and any list.
spec fn has_gone_back(before: Session, after: Session) -> Bool {
  before.earlier.last() is some(point)
    and identical(after.state, point.state)
    and identical(after.rng, point.rng)
    and identical(after.earlier[..], before.earlier[..before.earlier.size - 1])
    and after.skill == before.skill
    and after.choices.is_empty()
    and after.moves_taken_back == before.moves_taken_back + 1
}

// Only claims call this. It says all that a round depends on.
fn after_round(
  take state: Game,
  skill: Skill,
  take rng: random.Rng,
  move: Move,
) -> (Game, random.Rng) {
  proved require state.allows(move)

  _ = play(edit state, move)
  if not state.is_over() { _ = play_rival(edit state, skill, edit rng) }
  (state, rng)
}
