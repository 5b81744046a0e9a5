import ./clues { Event }

const ruth = 1
const tom = 2
const ida = 3
const bare = Clues {}
const she_said = tagged(:pronoun([ruth, ida]))

fn tagged(tag: Subject) -> Clues { Clues { own: OwnClues { tag } } }
fn said(speaker: Int) -> Clues { tagged(:named(speaker)) }
fn calling(listener: Int) -> Clues { Clues { own: OwnClues { addressed: [listener] } } }

fn leaves(leaver: Int) -> Event { Event { move: :departs(leaver, []), words: "Gone." } }

// An unclear line is 0.
fn speakers(scene: [Clues]) -> List<Int> {
  read(scene).verdicts.map(verdict => verdict.speaker() else 0)
}

fn last_of(scene: [Clues]) -> Verdict { read(scene).verdicts[scene.size - 1] }

test "two people take turns, once both have spoken" {
  expect speakers([said(ruth), said(tom), bare, bare, bare]) == [ruth, tom, ruth, tom, ruth]
  expect last_of([bare]) == :unclear(:no_one_yet)
  expect last_of([said(ruth), bare]) == :unclear(:alone(:member(ruth)))
}

test "a tag outranks the turn, an action and a name in address" {
  against = Clues { own: OwnClues { tag: :named(tom), action: :named(ruth), addressed: [tom] } }
  expect speakers([said(ruth), said(tom), against]) == [ruth, tom, tom]
}

test "a third voice stops turn-taking until four turns have passed without it" {
  three = [said(ida), said(ruth), said(tom), said(ruth)]
  expect last_of(three + [bare]) == :unclear(:crowd([:member(ida), :member(ruth), :member(tom)]))
  expect last_of(three + [said(ruth), bare]) is :unclear(:crowd(_))
  expect last_of(three + [said(tom), bare]).speaker() == ruth
}

test "so does a tag that can't be read, or is for several people" {
  nameless = each(Clues { own: OwnClues { has_unread_tag: true } }, tagged(:several))
  three = [said(ruth), said(tom), nameless, said(ruth), said(tom), said(ruth)]
  expect last_of(three + [bare]) == :unclear(:third_voice)
  expect last_of(three + [Clues { silent: :named(tom) }]) == :unclear(:open_floor)
  expect last_of(three + [said(tom), bare]).speaker() == ruth
}

test "someone who leaves and calls back hasn't taken a second turn" {
  calls_back = Clues { own: OwnClues { tag: :named(ruth), events: [leaves(ruth)] } }
  expect last_of([said(ida), said(ruth), said(tom), said(ruth), calls_back, bare])
    is :unclear(:crowd(_))
}

test "turn-taking resumes when the third person leaves" {
  after_ida = Clues { own: OwnClues { events: [leaves(ida)] } }
  expect last_of([said(ruth), said(ida), said(tom), after_ida]).speaker() == ruth
  expect last_of([said(ruth), said(tom), said(ida), after_ida]) == :unclear(:open_floor)
}

test "a stranger counts as someone talking" {
  porter = tagged(:stranger("the porter"))
  expect speakers([said(ruth), porter, bare, bare]) == [ruth, 0, ruth, 0]
  expect last_of([said(ruth), porter, said(tom), bare]) is :unclear(:crowd(_))
  expect last_of([porter, said(tom), tagged(:pronoun([tom]))]) == :unclear(:stranger("the porter"))
}

test "whoever is called by name answers, even in a crowd" {
  asks_ida = Clues { own: OwnClues { tag: :named(tom), addressed: [ida] } }
  expect last_of([said(ida), said(ruth), asks_ida, bare]) == :heard(ida, :answer)
}

test "a line that's addressed to the one whose turn it is loses the count, until a name restores it" {
  (to_ruth, to_tom) = (calling(ruth), calling(tom))
  expect last_of([said(ruth), said(tom), to_ruth]) == :unclear(:out_of_turn(ruth))

  lost = [said(ruth), said(tom), Clues { lead_in: :named(tom) }]
  expect last_of(lost + [bare]) == :unclear(:follows_unclear)
  expect last_of(lost + [bare, to_tom]) == :heard(ruth, :address)
}

test "a pronoun names the only one there whom it fits, and otherwise limits the guess" {
  expect last_of([said(tom), said(ruth), she_said]) == :heard(ruth, :pronoun)
  expect last_of([said(ida), said(ruth), she_said]).speaker() == ida

  after_mention = Clues { own: OwnClues { ..she_said.own, mentioned: [ida] } }
  expect last_of([said(tom), said(ruth), after_mention]) == :unclear(:pronoun)
}

test "an action in the paragraph outranks the turn, and one before it only casts doubt" {
  talk = [said(ruth), said(tom)]
  expect last_of(talk + [Clues { own: OwnClues { action: :named(tom) } }]) == :heard(tom, :action)
  expect last_of(talk + [Clues { lead_in: :named(tom) }])
    == :unclear(:torn(:member(tom), :member(ruth)))
  expect last_of(talk + [Clues { lead_in: :named(ida) }]) == :heard(ida, :lead_in)
  expect last_of([Clues { lead_in: :named(tom) }]) == :heard(tom, :lead_in)
}

test "a speaker who gets no answer goes on, unless someone else might have spoken up" {
  unanswered = Clues { silent: :named(tom) }
  expect last_of([said(tom), said(ruth), unanswered]) == :heard(ruth, :presses_on)
  expect last_of([said(ruth), Clues { ..calling(ruth), silent: :named(tom) }]) is :unclear(_)
  expect last_of([said(ida), said(ruth), unanswered]) == :unclear(:open_floor)
}

test "an unclear pronoun that fits neither of the two stops their turns until four have passed" {
  he_said = tagged(:pronoun(each(List<Int>(), [tom, 5])))
  three = [said(ruth), said(ida), he_said, said(ruth), said(ida), said(ruth)]
  expect last_of(three + [bare]) == :unclear(:third_voice)
  expect last_of(three + [she_said, said(ruth), bare]) == :unclear(:third_voice)
  expect last_of(three + [Clues { silent: :named(ida) }]) == :unclear(:open_floor)
  expect last_of(three + [said(ida), bare]).speaker() == ruth
  expect last_of([he_said, said(ruth), said(ida), bare]) == :unclear(:third_voice)
}
