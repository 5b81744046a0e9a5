// Who is in a scene, as a reader would have it at one of its lines.
import ../prose/vocabulary { is_word_for_people }
import ../story/scene_marks { Person }
import ./clues { Changes, Clues, Event, Pair, Party, Subject }
import ./leads { brings_in, goes_to, points_at, shows }
import ./verdict { Verdict, Voice, someone_else, unlisted_narrator }

// What put someone there. A line is counted from its scene's first.
pub type Cause = narration(Text) | call(line: Int) | speech(line: Int) | mark

// An exit has the words that tell of it.
pub type Whereabouts = there | may_have_left(Text) | left(Text)

pub data Attendee { voice: Voice, cause: Cause, whereabouts: Whereabouts = :there }

// Most lines change nothing, and so share the list of the line before.
pub type Attendees = Frozen<List<Attendee>>

pub type Company {
  pub readonly people: Attendees,
  // Whom each exit so far took away, since those are who "he came back" may mean.
  exits: List<List<Voice>> = [],
  // What a stranger was called until the last line, which mustn't go on as a voice of its own.
  former_name: Voice? = none,
  tagged: Set<Voice> = Set(),
}

pub fn Company.new() -> Company { Company { people: Frozen.of(List<Attendee>()) } }

// Takes in the narration before a line and whom the line calls.
pub fn Company.notice(edit self, clues: Clues, line: Int) -> Changes {
  claim every event in clues.own.events { heeds_exit(event, result) }
  claim every person: Person {
    if @has(person) {
      (old self).has(person) or brings_in(clues, person) or points_at(clues, person)
    }
  }

  var changes = Changes {}
  if @former_name.take() is some(voice) { changes.departed.push(voice) }
  for voice in clues.there_by_mark {
    if @meet(voice, :mark) { changes.admit(voice) }
  }

  for event in clues.own.events { @take_in(event, edit changes) }
  for called in clues.own.called_here {
    if clues.own.addressed.has(called) and @meet(:member(called), :call(line)) {
      changes.entered.push(:member(called))
    }
  }

  changes
}

pub spec fn Company.has(self, person: Person) -> Bool {
  any attendee in @people.value { attendee.voice.person() == person }
}

// These two are there, and everyone else who's listed has surely left.
pub spec fn shows_just(people: [Attendee], one: Voice, other: Voice) -> Bool {
  people.count(person => person.whereabouts == :there) == 2
    and (every person in people { person.whereabouts is not :may_have_left(_) })
    and is_there(people, one)
    and is_there(people, other)
}

fn is_there(people: [Attendee], voice: Voice) -> Bool {
  people.any(person => person.voice == voice and person.whereabouts == :there)
}

// An exit is passed on for everyone it could mean who hasn't come in since, unless it's that of
// several people, whom the scene may go with.
pub spec fn heeds_exit(event: Event, changes: Changes) -> Bool {
  match event.move {
    :departs(character, []) =>
      changes.departed.has(:member(character)) or changes.entered.has(:member(character))
    :exits(:unknown | :listed([_]), could_be) => every voice in could_be {
      changes.may_have_left.has(voice) or changes.entered.has(voice)
    }
    else => true
  }
}

pub fn Company.pair(self) -> Pair? {
  claim if result is some((one, other)) { shows_just(@people.value, one, other) }

  if @people.any(person => person.whereabouts is :may_have_left(_)) { return none }
  [one, other] = @those_there() else return none
  if is_several(one) or is_several(other) { none } else { (one, other) }
}

fn is_several(voice: Voice) -> Bool {
  voice is :stranger(name)
    and is_word_for_people(name.cut_last(' ').1 else name)
    and not name.starts_with("one of")
}

fn Company.take_in(edit self, event: Event, edit changes: Changes) {
  claim heeds_exit(event, changes)
  claim keeps_changes(old changes, changes)

  // Several people's exit counts too, unless they're all who are there. And no exit lets anyone in.
  claim if event.move is :exits(party, could_be) and not (old self).is_everyone(party) {
    every voice in could_be { changes.may_have_left.has(voice) }
  }

  claim event.move is :appears(_) | :returns(_) or changes.entered == old changes.entered
  claim every person: Person {
    if @has(person) { (old self).has(person) or shows(event, person) }
  }

  match event.move {
    :appears(voice) if @find_unnamed(voice) is some(index) => {
      @put(index, Attendee { ..@people[index], voice })
      changes.departed.push(someone_else)
    }
    :appears(voice) => if @meet(voice, :narration(event.words)) { changes.admit(voice) }
    :departs(character, escorts) => {
      subjects = escorts + [Subject.named(character)]
      if @leave(:listed(subjects), subjects.filter_map(it => it.voice()), event.words) {
        changes.departed.push(:member(character))
        changes.may_have_left += escorts.filter_map(it => it.voice())
      }
    }
    :exits(party, could_be) => if @leave(party, could_be, event.words) {
      changes.may_have_left += could_be
    }
    :returns(party) => for index in @returning(party) {
      person = copy @people[index]
      if person.whereabouts != :there {
        @put(index, Attendee { voice: person.voice, cause: :narration(event.words) })
        changes.admit(person.voice)
      }
    }
  }
}

spec fn keeps_changes(earlier: Changes, later: Changes) -> Bool {
  every voice: Voice {
    later.entered.has(voice)
      or (not earlier.entered.has(voice)
        and (later.departed.has(voice) or not earlier.departed.has(voice))
        and (later.may_have_left.has(voice) or not earlier.may_have_left.has(voice)))
  }
}

// Whether a party is all who are there, and they're two or more.
fn Company.is_everyone(self, party: Party) -> Bool {
  there = @those_there()
  there.size >= 2 and match party {
    :listed(subjects) => subjects.size >= there.size
      and there.all(voice => subjects.any(subject => @may_mean(subject, voice)))
    :we => true
    :they(unless_there) => not there.has(:stranger(unlisted_narrator))
      and not unless_there.any(character => there.has(:member(character)))
    :unknown => false
  }
}

// Returns false if the scene goes with them. It takes a name to be sure that someone has left.
fn Company.leave(edit self, party: Party, could_be: [Voice], words: Str) -> Bool {
  claim result or party is not :unknown | :listed([_])
  claim every person: Person {
    if @has(person) { (old self).has(person) }
  }

  if @is_everyone(party) {
    @exits.push(@those_there())
    return false
  }

  // Any pronoun may be a stranger's.
  subjects: List<Subject> = if party is :listed(all) { all } else { [] }
  has_pronoun = party is :we | :they(_) or subjects.any(subject => subject is :pronoun(_))
  strangers = @those_there().filter(voice => has_pronoun and voice is :stranger(_))

  var taken = List<Voice>()
  for voice in strangers + could_be {
    index = @find(voice) else continue
    person = copy @people[index]
    if person.whereabouts is :left(_) { continue }

    is_sure = subjects.any(subject => subject.voice() == voice)
    taken.push(person.voice)
    @put(index, Attendee {
      ..person,
      whereabouts: if is_sure { :left(words) } else { :may_have_left(words) },
    })
  }

  if not taken.is_empty() { @exits.push(taken) }
  true
}

// The positions of those who come back.
fn Company.returning(self, party: Party) -> List<Int> {
  var voices = List<Voice>()
  match party {
    :listed(subjects) => for subject in subjects {
      match subject.voice() {
        some(voice) => voices.push(voice)
        none => voices += @latest_to_leave(subject)
      }
    }
    :we | :they(_) => voices += @exits.last_where(exit => exit.size > 1) else []
    :unknown => {}
  }

  voices.filter_map(voice => @find(voice))
}

// The latest exit that a pronoun fits. If they're back already, it means nobody else.
fn Company.latest_to_leave(self, pronoun: Subject) -> List<Voice> {
  exit = @exits.last_where(taken => taken.any(voice => pronoun.may_be(voice))) else return []
  exit.filter(voice => pronoun.may_be(voice))
}

pub fn Company.hear(edit self, clues: Clues, verdict: Verdict, line: Int) {
  claim if verdict.voice() is some(voice) and is_there(old @people.value, voice) {
    @people == old @people
  }

  claim every person: Person {
    if @has(person) { (old self).has(person) or goes_to(verdict, person) }
  }

  voice = verdict.voice() else return
  if clues.nearest_tag() is some(:stranger(_)) { @tagged.add(voice) }
  if is_there(@people.value, voice) { return }
  index = (@find(voice) else @find_unnamed(voice)) else return @add(voice, :speech(line))

  if @people[index].voice != voice {
    person = copy @people[index]

    // Tags that differ are for different people.
    if @tagged.has(person.voice) { return @add(voice, :speech(line)) }
    @former_name = person.voice
    @put(index, Attendee { ..person, voice })
  }

  is_back = match @people[index].whereabouts {
    :there => false
    :may_have_left(_) => true
    :left(_) => is_by_tag_or_action(clues, verdict, voice)
  }

  if is_back { @put(index, Attendee { voice, cause: :speech(line) }) }
}

// A stranger's verdict has no reason, so that's looked for in the clues.
fn is_by_tag_or_action(clues: Clues, verdict: Verdict, voice: Voice) -> Bool {
  if clues.nearest_tag() is not none { return true }
  :stranger(name) = voice else return verdict is :heard(_, :action | :lead_in)
  clues.stranger_before == name or clues.points_to(name)
}

// Returns whether they're new to the scene.
fn Company.meet(edit self, voice: Voice, cause: Cause) -> Bool {
  if @find(voice) is not none { return false }
  @add(voice, cause)
  true
}

fn Company.add(edit self, voice: Voice, cause: Cause) {
  @people.edit_value(people => people.push(Attendee { voice, cause }))
}

fn Company.put(edit self, index: Int, person: Attendee) {
  @people.edit_value(people => { people[index] = person })
}

fn Company.those_there(self) -> List<Voice> {
  @people.filter(person => person.whereabouts == :there).map(person => person.voice)
}

fn Company.may_mean(self, subject: Subject, voice: Voice) -> Bool {
  if subject.voice() is some(named) { @find(named) == @find(voice) } else { subject.may_be(voice) }
}

fn Company.find(self, voice: Voice) -> Int? {
  if @people.find_where(person => person.voice == voice) is some(index) { return index }
  :stranger(name) = voice else return none
  @people.find_last_where(
    person => person.voice is :stranger(known)
      and (is_short_for(name, known) or is_short_for(known, name))
  )
}

// The first stranger whom the text names is the one whom a mark put there, unless that's a narrator
// who isn't in the cast.
fn Company.find_unnamed(self, voice: Voice) -> Int? {
  if voice is :stranger(name) and name != unlisted_narrator {
    @people.find_where(person => person.voice == someone_else)
  } else {
    none
  }
}

// "The man" may stand for "a man", "the tall man" or "the man in the hat", and "Voss" for "Mr.
// Voss".
fn is_short_for(short: Str, long: Str) -> Bool {
  if ["another ", "the other ", "a second ", "the second "].any(word => long.starts_with(word)) {
    return false
  }

  long.ends_with(" {short.trim_prefix("the ")}") or long.starts_with("{short} ")
}
