import test_tabs { css }
import server/scenarios
import ./main { play }
import ./on_set { Shoot, Unit, one_take }

const actors: List<(Text, Actor)> = [
  ("ngozi", Actor { name: "Ngozi Eze", character: "Amara" }),
  ("sola", Actor { name: "Sola", character: "Dr. Ọlá" }),
  ("taiwo", Actor { name: "Taiwo", character: "Twin" }),
  ("kehinde", Actor { name: "Kehinde", character: "Twin" }),
  ("extra", Actor { name: "Musa", character: "" }),
]

fn read_back(dialogue: Str) -> List<Text> {
  parse(dialogue, actors, 4).map(line => "{line.number} {line.actor_id} {line.words}")
}

test "rows are numbered on from the scene's last line, or from their own number" {
  expect read_back("AMARA: It's 9:30.\r\n\r\nDR. ỌLÁ:So?\n20. taiwo : Go.\nNgozi Eze:")
    == ["5 ngozi It's 9:30.", "6 sola So?", "20 taiwo Go.", "21 ngozi "]
}

test "a row that ends in a word processor's soft line break isn't joined to the next" {
  expect read_back("AMARA: Who is it?\u{2028}SOLA: Me.") == ["5 ngozi Who is it?", "6 sola Me."]
}

// Every way that Unicode has of forcing a new line (UAX #14, rules 4 and 5).
table Ending          | text: Str {
  line_feed           | "\n"
  windows             | "\r\n"
  carriage_return     | "\r"
  vertical_tab        | "\u{b}"
  form_feed           | "\u{c}"
  next_line           | "\u{85}"
  line_separator      | "\u{2028}"
  paragraph_separator | "\u{2029}"
}

table Speaker | heading: Str {
  ngozi       | "AMARA"
  sola        | "Dr. Ọlá"
  taiwo       | "taiwo "
}

table Speech | words: Str {
  nothing    | ""
  plain      | "Who is there?"
  with_colon | "Tell him: it's 9:30."
  spaced     | "Ẹ\u{a0}káàárọ̀,\tsir."
}

data Row { speaker: Speaker, speech: Speech, ending: Ending, blank_rows: List<Ending> }

test "each row that's pasted is one line of its own speaker's" (first: Row, others: List<Row>) {
  var dialogue = "", expected = List<Text>()
  for i, Row { speaker, speech, ending, blank_rows } in [first] + others {
    dialogue.add("{speaker.heading}: {speech.words}{ending.text}")
    for blank in blank_rows { dialogue.add(blank.text) }
    expected.push("{i + 5} {speaker.name} {speech.words}")
  }

  expect read_back(dialogue) == expected
}

// What comes before a name in a speech, and whether a new word starts after it.
table LeadIn     | text: Str         | ends_word: Bool {
  nothing        | ""                | true
  sentence       | "At 9:30, then. " | true
  unspaced       | "Who is there?"   | true
  numbered       | "Go. 12."         | true
  no_break_space | "Go\u{a0}"        | true
  quoted         | "He said “"       | true
  letters        | "Nair"            | false
  accent         | "Ẹ\u{301}"        | false
  soft_hyphen    | "Nair\u{ad}"      | false
}

table Mention   | text: Str               | is_in_cast: Bool {
  character     | "amara"                 | true
  two_words     | "NGOZI EZE"             | true
  accented      | "DR. ỌLÁ"               | true
  decomposed    | "Dr. O\u{323}la\u{301}" | true
  smudged       | "So\u{200b}la"          | true
  of_two_actors | "Twin"                  | true
  of_an_extra   | "Musa"                  | true
  half_a_name   | "Eze"                   | false
  longer_name   | "Solape"                | false
  unaccented    | "Dr. Ola"               | false
  nobody        | ""                      | false
}

table Sequel | text: Str             | is_colon: Bool {
  colon      | ":"                   | true
  speech     | ": It's me: open up." | true
  spaced     | " \u{200e}\t:Me."     | true
  comma      | ", listen: no."       | false
  stop       | "."                   | false
}

test "a row is refused just if it has a whole name from the cast, and then a colon" {
  (lead_in, mention, sequel) = (each(LeadIn.all), each(Mention.all), each(Sequel.all))
  words = "{lead_in.text}{mention.text}{sequel.text}"
  if lead_in.ends_word and mention.is_in_cast and sequel.is_colon {
    expect read_back("AMARA:{words}") fails e and e.message.contains("“AMARA:{words}”")
  } else {
    expect read_back("AMARA:{words}") == ["5 ngozi {words.trim()}"]
  }
}

test "a second speaker is noticed even if their name has odd letters or signs" {
  (character, written) = each(("#1", "no#1"), ("Voice: radio", "VOICE: RADIO"), ("Νίκος", "ΝΊΚΟΣ"))
  cast = actors + [("odd", Actor { name: "Bo", character })]
  expect parse("AMARA: {written}:Go.", cast, 0) fails e and e.message.contains("second speaker")
}

test "a row that can't be read is refused, and never skipped" {
  (row, message) = each(
    ("and then she left", "“and then she left” doesn't begin with a speaker and a colon."),
    (
      "OBI: Hello",
      "Nobody in the cast is called “OBI”. Add them first, or if it's a second part, paste it under its actor's own name.",
    ),
    ("TWIN: Hello", "“TWIN” fits more than one actor. Write the actor's own name."),
    (": Hello", "A row has no speaker before its colon."),
    ("0. AMARA: Hello", "“0. AMARA: Hello” needs a number from 1 to 9999."),
  )

  expect read_back("AMARA: Yes.\n{row}") fails e and e.message == message
}

test "a paste may have 200,000 characters, however many bytes each takes" {
  letter = each("a", "ọ")
  expect Dialogue.of(letter.repeat(200_000)) is not none
  expect Dialogue.of(letter.repeat(200_001)) is none
}

test "a row that has a second speaker stops the paste, but can be added by hand" with scenarios {
  play(() => {
    (Shoot { unit, scene, ngozi, .. }, _) = one_take()
    for row in ["AMARA: Who is there? OBI: It's me.", "AMARA: Listen, Emeka: go home."] {
      expect unit.producer.send(Server.pasting.add(scene, "OBI: Open up.\n{row}")) fails e
        and e.message
          == "“{row}” seems to have a second speaker. Split the row, or add the line by hand."
      expect unit.lines_of(scene).size == 1
    }

    unit.producer.send(Server.pasting.add(scene, "AMARA: Back from Nairobi: 10:30 tonight, Obi."))
    unit.add_lines(scene, ngozi, "3", words: "Listen, Emeka: go home.")
    expect unit.lines_of(scene)[1..].map(it => "{it.speaker.name} {it.details.words}")
      == ["Ngozi Back from Nairobi: 10:30 tonight, Obi.", "Ngozi Listen, Emeka: go home."]
  })
}

test "the producer pastes a scene, and mends a mistake in it" with scenarios, test_tabs {
  play(() => {
    unit = Unit()
    (scene, emeka) = (unit.add_scene("4"), unit.add_actor("Emeka", character: "Obi"))
    unit.add_lines(scene, emeka, "1")
    _ = unit.add_actor("Ngozi", character: "Amara")
    tab = unit.producer.open_tab("/scenes/{scene}")
    tab.click("Add lines")
    tab.click("Paste dialogue")
    tab.type("Dialogue", "AMARA: Who is it?\n2. OBI: Me.")
    tab.click("Add to the scene")
    expect tab.is_visible("This scene already has a line 2.") and unit.lines_of(scene).size == 1

    tab.type("Dialogue", "AMARA: Who is it? OBI: Me.")
    tab.click("Add to the scene")
    expect tab.has_text(css("dialog"), "“AMARA: Who is it? OBI: Me.” seems to have a second")

    tab.type("Dialogue", "AMARA: Who is it?\nOBI: Me.")
    tab.click("Add to the scene")
    expect tab.texts(css(".line-number")) == ["1", "2", "3"]
    expect tab.texts(css(".speaker")) == ["Obi", "Amara", "Obi"]
  })
}
