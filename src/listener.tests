// For tests: a scorer who has only the words of a sentence to go on. It knows some basketball
// English, and shares no code with the narration. A new phrase may need a new cue here.

const two_cues: List<Text> = [" two", "drives", "short jumper", "inside", "the post", "the lane"]
const three_cues: List<Text> = [" three", "the arc"]

const made_cues: List<Text> = [
  " makes", " scores", " sinks", "lays it in", "banks in", "one in", "nothing but net", "s good",
]

const missed_cues: List<Text> = [
  " misses", "rolls out", "bounces out", "in and out", "back rim", "up short", "no good", " not ",
]

const turnover_cues: List<Text> = [
  "turnover",
  "turns the ball over",
  "out of bounds",
  "traveling",
  "three-second call",
]

// The code that a sentence calls for, or none if it names no player.
pub fn code_for(sentence: Str) -> Text? {
  words = sentence.lower_ascii()
  shirts = shirts_in(words)
  if shirts.is_empty() { return none }

  codes = readings(words, shirts)
  if codes.size != 1 { panic("the sentence doesn't say just one thing") }
  codes[0]
}

data Shirt { letter: Text, number: Text }

// Each is written as "(home 12)" or "(visitor 5)".
fn shirts_in(words: Str) -> List<Shirt> {
  words.split('(').list()[1..].map(rest => {
    (side, number) = rest.cut(')').0.cut(' ')
    Shirt { letter: side[..1], number: number else panic("a shirt has no number") }
  })
}

// Every code that the words could stand for.
fn readings(words: Str, shirts: [Shirt]) -> List<Text> {
  if shirts is [only] {
    return actions_in(words).map(action => "{only.letter}{only.number}{action}")
  }

  var codes = List<Text>()
  if shirts is [first, second] and first.letter == second.letter {
    if words.contains(") goes off for ") {
      codes.push("{first.letter}{first.number}s{second.number}")
    }

    if words.contains(") comes on for ") {
      codes.push("{first.letter}{second.number}s{first.number}")
    }
  }

  codes
}

fn actions_in(words: Str) -> List<Text> {
  var signs = List<Text>(), actions = List<Text>()
  if says_any(words, made_cues) { signs.push("+") }
  if says_any(words, missed_cues) { signs.push("-") }
  for sign in signs {
    if words.contains("free throw") { actions.push("{sign}1") }
    if says_any(words, two_cues) { actions.push("{sign}2") }
    if says_any(words, three_cues) { actions.push("{sign}3") }
  }

  if says_any(words, ["rebound", "grabs the miss"]) { actions.push("r") }
  if words.contains(" foul") { actions.push("f") }
  if words.contains(" assist") { actions.push("a") }
  if words.contains(" block") { actions.push("b") }
  if says_any(words, turnover_cues) { actions.push("t") }
  if says_any(words, [" steal", " stolen"]) { actions.push("st") }
  actions
}

fn says_any(words: Str, cues: [Text]) -> Bool { cues.any(cue => words.contains(cue)) }
