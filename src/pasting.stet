// Adds a whole scene's dialogue at once, from text such as "AMARA: Who is there?".
import calls
import unicode
import server/backend { Tx }
import ../share/entries { Number, Words }
import ./film { Actor }
import ./lines { Details }
import ./spelling
import ./state { State }

pub type Dialogue = Text
  where not it.is_blank() and it.char_count() <= 200_000,
    "Paste up to 200,000 characters of dialogue."

export mutation add(edit db: State, edit tx: Tx, scene_id: Text, dialogue: Dialogue) {
  edit film = db.film_to_change(tx, :plan)
  listed = film.lines.all_with_key(it => it.scene, scene_id).values()
  last_number = listed.map(line => Int(line.number)).max() else 0
  added = parse(dialogue, film.actors.all().to_list(), last_number)
  lines.add_all(edit film, edit tx, scene_id, added)
}

// A row that has no number of its own follows the one before it. A row that can't be read is
// refused and never skipped, since a line that's left out would let its actor go home early.
fn parse(dialogue: Str, actors: [(Text, Actor)], last_number: Int) -> List<Details> {
  name_keys = actors
    .flat_map(((_, actor)) => [
      spelling.key_with_spaces(actor.name),
      spelling.key_with_spaces(actor.character),
    ])
    .filter(key => not key.is_empty())

  var parsed = List<Details>()
  for piece in unicode.split_where(dialogue, ends_row) {
    row = unicode.trim(piece)
    if row.is_empty() { continue }
    previous = Int(parsed.last()?.number else last_number)
    line = parse_row(row, actors, previous + 1)
    if has_speaker(line.words, name_keys) {
      fail refusal(
        "“{row}” seems to have a second speaker. Split the row, or add the line by hand."
      )
    }

    parsed.push(line)
  }

  if parsed.is_empty() { fail refusal("Paste at least one line of dialogue.") }
  parsed
}

// Word processors use more of these than `Str.lines` knows.
fn ends_row(char: Char) -> Bool { char is '\n'..='\r' | '\u{85}' | '\u{2028}' | '\u{2029}' }

fn parse_row(row: Str, actors: [(Text, Actor)], next_number: Int) -> Details {
  start = row.first_bytes(30)
  (lead, some(spoken)) =
    row.cut(':') else fail refusal("“{start}” doesn't begin with a speaker and a colon.")

  (given_number, speaker) = split_number(lead)
  Details {
    number: Number.of(given_number else next_number)
      else fail refusal("“{start}” needs a number from 1 to 9999."),
    actor_id: find_speaker(speaker, actors),
    words: Words.of(unicode.trim(spoken)) else fail refusal("“{start}” is too long for one line."),
  }
}

// Takes the number off the front of "12. AMARA".
fn split_number(lead: Str) -> (Int?, Str) {
  if lead.cut('.') is (front, some(rest)) and front.trim().parse_digits(10) is some(number) {
    return (number, rest)
  }

  (none, lead)
}

fn find_speaker(speaker: Str, actors: [(Text, Actor)]) -> Text {
  key = spelling.key_with_spaces(speaker)
  if key.is_empty() { fail refusal("A row has no speaker before its colon.") }

  found = actors.filter(((_, actor)) => {
    spelling.key_with_spaces(actor.character) == key or spelling.key_with_spaces(actor.name) == key
  })

  name = speaker.trim().first_bytes(100)
  match found.size {
    0 => fail refusal(
      "Nobody in the cast is called “{name}”. Add them first, or if it's a second part, paste it under its actor's own name."
    )
    1 => found[0].0
    else => fail refusal("“{name}” fits more than one actor. Write the actor's own name.")
  }
}

// Whether one of these names comes just before a colon.
fn has_speaker(words: Str, name_keys: [Text]) -> Bool {
  if not words.has(':') { return false }
  text = spelling.key_with_spaces(words)
  for (at, char) in unicode.char_indices(text) {
    if char != ':' { continue }
    lead = unicode.trim(text[..at])
    if name_keys.any(name => ends_with_whole(lead, name)) { return true }
  }

  false
}

// "Nairobi" doesn't end with the name "Obi".
fn ends_with_whole(text: Str, name: Str) -> Bool {
  front = text.strip_suffix(name) else return false
  (_, word_before) = unicode.split_suffix_where(front, unicode.is_word_char)
  (first_word, _) = unicode.split_prefix_where(name, unicode.is_word_char)
  word_before.is_empty() or first_word.is_empty()
}

fn refusal(message: Str) -> calls.CallError { calls.invalid(message, field: "dialogue") }
