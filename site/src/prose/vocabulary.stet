// The little English that the page knows. Every word is in lower case.

pub fn word_set(words: Str) -> Set<Text> { Set.of(list_of(words)) }

fn list_of(words: Str) -> List<Text> { words.words().list().map(word => "{word}") }

// Verbs such as "laughed" are left out, since they're more often an action than a tag.
const regular_speech_verbs = """
  add advise agree announce answer argue ask bark bellow blurt call complain concede conclude
  confess continue counter cry declare demand echo enquire exclaim explain growl grumble hiss
  inquire insist interject interrupt lie mumble murmur mutter muse note object observe offer order
  persist plead promise prompt protest remark remind repeat reply respond resume retort return roar
  scream shout shriek snarl stammer suggest tease urge venture warn whisper wonder yell
  """

const irregular_speech_verbs = "say tell begin snap admit beg"
const irregular_past = "said told began snapped admitted begged"

// Each verb of speech as it follows "I" and as it follows a name.
pub const present_forms = list_of("{regular_speech_verbs} {irregular_speech_verbs}")
  .map(verb => (copy verb, third_person(verb)))

pub const speech_verbs = Set.of(
  present_forms.flat_map(forms => [copy forms.0, copy forms.1])
    + list_of(regular_speech_verbs).map(verb => past_tense(verb))
    + list_of(irregular_past)
)

pub const speech_participles =
  Set.of(list_of("{regular_speech_verbs} say tell").map(verb => "{verb.trim_suffix("e")}ing"))

fn third_person(verb: Str) -> Text {
  if verb != "say" and verb.strip_suffix("y") is some(stem) { return "{stem}ies" }
  if verb.ends_with("s") or verb.ends_with("o") { "{verb}es" } else { "{verb}s" }
}

fn past_tense(verb: Str) -> Text {
  if verb.strip_suffix("y") is some(stem) { "{stem}ied" } else { "{verb.trim_suffix("e")}ed" }
}

const two_sense_stems = list_of("""
  add admit agree answer began begin call continue lie note observe offer order resume return snap
  venture
  """)

// Whether a verb of speech is as often something else, as in "Tom called the dog".
pub fn has_other_sense(verb: Str) -> Bool { two_sense_stems.any(stem => verb.starts_with(stem)) }

// Whether it's something that one does without words, as in "Ida screamed when Tom shouted".
pub fn may_be_wordless(verb: Str) -> Bool {
  ["cri", "cry", "return", "roar", "scream", "shriek"].any(stem => verb.starts_with(stem))
}

// Whether it may only be what goes on meanwhile, as in "Ida whispered as Tom continued".
pub fn may_be_action(verb: Str) -> Bool {
  ["began", "begin", "continue", "lie", "observe", "resume"].any(stem => verb.starts_with(stem))
}

// Whether a word can only be a verb of speech, which "whisper" and "called" needn't be.
pub fn is_surely_speech(word: Str) -> Bool {
  word is "said" | "says" | "asks" | "told" | "tells"
    or (word.ends_with("ed") and speech_verbs.has(word) and not has_other_sense(word))
}

// The subject of one of these is listening, as in "Ruth heard Tom say".
pub const hearing_verbs = word_set("hear hears heard hearing overhear overhears overheard")

// These can report speech too, as in "Ruth watched Tom say", but more often don't.
pub const witness_verbs = word_set("""
  see sees saw watch watches watched imagine imagines imagined remember remembers remembered
  listen listens listened
  """)

// Only a person does these, so they show that "the waiter" is one, and "the door" isn't.
pub const gestures = word_set("""
  shrugged shrugs nodded nods smiled smiles frowned frowns laughed laughs grinned grins chuckled
  scowled hesitated blushed winced
  """)

const people = word_set("""
  assistant attendant aunt baker barber barmaid barman bartender beggar boss boy boyfriend brother
  butcher butler cabbie captain cashier chauffeur chef child children clerk colleague colonel
  conductor constable cook cop cousin customer dad daughter detective doctor doorman driver farmer
  father fellow friend gardener gentleman gentlemen girl girlfriend grandfather grandmother guard
  guest guy host hostess housekeeper husband innkeeper inspector judge kid king lad ladies lady
  landlady landlord lawyer librarian lieutenant maid man manager men messenger mom mother mum
  neighbor neighbour nephew niece nun nurse officer owner passenger person policeman policemen
  policewoman porter postman priest professor queen receptionist reporter sailor salesman secretary
  sergeant servant sheriff shopkeeper sister soldier somebody someone son steward stranger student
  surgeon teacher uncle vicar visitor waiter waitress widow wife wives woman women
  """)

pub fn is_word_for_person(word: Str) -> Bool {
  people.has(word) or (word.strip_suffix("s") is some(one) and people.has(one))
}

pub fn is_word_for_people(word: Str) -> Bool {
  is_word_for_person(word)
    and (word.ends_with("en") or (word.ends_with("s") and not word.ends_with("ss")))
}

// To leave one of these is to go, which to leave a key isn't.
pub const places = word_set("apartment bar building flat hall house kitchen office room shop")

// A sentence's subject comes after "the next morning" or "one day", and isn't part of it.
pub const times = word_set("afternoon day evening minute moment morning night time week year")

pub const forms_of_be = word_set("am are been is was were")
pub const epithets = word_set("poor dear old young little")
pub const determiners = word_set("the a an his her my their our your another one")
pub const objects = word_set("him her me them us you herself himself myself themselves")
pub const reflexives = word_set("herself himself myself themself themselves")
pub const negations = word_set("not never didn't doesn't couldn't wouldn't almost nearly")

pub const subordinators =
  word_set("when as while after before although though if because since once")

// "Once" is more often an adverb.
pub fn opens_clause(word: Str) -> Bool {
  (subordinators.has(word) and word != "once")
    or word is "until" | "till" | "unless" | "whereupon" | "whilst"
}

pub const conjunctions = word_set("and but or so yet then")

pub const prepositions = word_set("""
  about above across after against along among around at before behind below beside between by down
  for from in inside into like near of off on onto out outside over past round through to toward
  towards under until up upon with without
  """)

pub fn takes_object(word: Str) -> Bool {
  prepositions.has(word)
    or word is "beneath" | "beyond" | "nearest" | "opposite"
    or word.ends_with("ed")
    or (word.ends_with("ing") and word is not "morning" | "evening")
}

// A sentence about "Ruth’s hands" is about Ruth, but one about "Ruth’s mother" isn't.
pub const body_words = word_set("""
  arm arms breath brow cheeks chin expression eye eyebrows eyes face fingers fist gaze hand hands
  head heart jaw lip lips mouth reply shoulders smile stomach throat tone voice
  """)

const plain_adverbs =
  word_set("again aloud also always back instead just later now only still then")

pub fn is_adverb(word: Str) -> Bool {
  (word.ends_with("ly") and word != "reply") or plain_adverbs.has(word)
}

// Whether a word joins the parts of a sentence, and so can't be part of a name.
pub fn is_link(word: Str) -> Bool {
  prepositions.has(word)
    or conjunctions.has(word)
    or subordinators.has(word)
    or word is "who" | "that"
}

// No list holds every verb, but few words are surely something else.
pub fn may_be_verb(word: Str) -> Bool {
  word.get(0) is some('a'..='z')
    and not (is_link(word) or opens_clause(word) or is_adverb(word) or negations.has(word))
    and not (determiners.has(word) or epithets.has(word) or objects.has(word))
    and not (other_words.has(word) or (body_words.has(word) and word != "reply"))
}

const other_words = word_set("""
  all alone already amid anyone anyway beneath besides beyond both despite during each either even
  everybody everyone except he here how however i it maybe meanwhile neither no nobody none nor
  nothing once opposite perhaps she some somebody somehow someone something sometimes soon than there
  these they this those thus together too we what whatever whenever where whereas whether which whom
  whose why within you afterward afterwards today tonight twice yesterday
  """)
