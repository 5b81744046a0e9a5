// The little English that the page knows. Every word is in lower case.

pub fn word_set(words: Str) -> Set<Text> { Set.of(words.words().list().map(word => "{word}")) }

// Verbs such as "laughed" are left out, since they're more often an action than a tag.
const regular_speech_verbs = """
  add advise agree announce answer argue ask bark bellow blurt call complain concede conclude
  confess continue counter cry declare demand echo enquire exclaim explain growl grumble hiss
  inquire insist interject interrupt lie mumble murmur mutter muse note object observe offer order
  persist plead promise prompt protest remark remind repeat reply respond resume retort return roar
  scream shout shriek snarl stammer suggest tease urge venture warn whisper wonder yell
  """

const other_speech_verbs = """
  say says said tell tells told begin begins began snap snaps snapped admit admits admitted
  beg begs begged
  """

pub const speech_verbs = word_set(
  regular_speech_verbs.words().list().map(with_endings).join(" ") + " " + other_speech_verbs
)

fn with_endings(verb: Str) -> Text {
  if verb.strip_suffix("y") is some(stem) { return "{verb} {stem}ies {stem}ied" }
  "{verb} {verb}s {verb}es {verb.trim_suffix("e")}ed"
}

pub const determiners = word_set("the a an his her my their our your another one")
pub const objects = word_set("him her me them us you herself himself myself themselves")
pub const negations = word_set("not never didn't doesn't couldn't wouldn't almost nearly")

pub const subordinators =
  word_set("when as while after before although though if because since once")

pub const conjunctions = word_set("and but or so yet then")

pub const prepositions = word_set("""
  about above across after against along among around at before behind below beside between by down
  for from in inside into like near of off on onto out outside over past round through to toward
  towards under until up upon with without
  """)

// A sentence about "Ruth’s hands" is about Ruth, but one about "Ruth’s mother" isn't.
pub const body_words = word_set("""
  arm arms breath brow cheeks chin expression eye eyebrows eyes face fingers fist gaze hand hands
  head heart jaw lip lips mouth shoulders smile stomach throat tone voice
  """)

const plain_adverbs =
  word_set("again aloud also always back instead just later now only still then")

pub fn is_adverb(word: Str) -> Bool { word.ends_with("ly") or plain_adverbs.has(word) }

// Whether a word joins the parts of a sentence, and so can't be part of a name.
pub fn is_link(word: Str) -> Bool {
  prepositions.has(word)
    or conjunctions.has(word)
    or subordinators.has(word)
    or word is "who" | "that"
}
