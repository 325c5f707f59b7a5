// A reader of the valley's English, which goes only by the words and never by what's recorded
// beside them. It stops at a word that it doesn't know, so new wording has to be explained here.
import ../rules/affairs { Affair }
import ../rules/clues { Clue }
import ../rules/valley { Postmark }

fn words_of(text: Str) -> List<Text> {
  spaced = text.lower_ascii().replace(".", " ").replace(",", " ").replace(":", " ")
  spaced.words().list().map(word => Text(word))
}

// What a line of an address says, on an envelope with this postmark.
pub fn clues_in_address(line: Str, postmark: Postmark) -> List<Clue> {
  var clues = List<Clue>(), is_denied = false
  for word in words_of(line) {
    if word == "not" {
      is_denied = true
    } else if word is "mother" | "aunt" | "sister" | "granddaughter" {
      clues += [:woman, :family_in(postmark)]
    } else if word == "godmother" {
      clues += [:woman, :godchild_in(postmark)]
    } else if word == "nephew" {
      clues += [:man, :family_in(postmark)]
    } else if word == "cousin" {
      clues.push(:family_in(postmark))
    } else if meaning_of(word) is some(clue) {
      clues.push(if is_denied { denial_of(clue) } else { clue })
    } else if not idle_words.has(word) {
      panic("the glossary doesn't know “{word}”")
    }
  }

  clues
}

fn denial_of(clue: Clue) -> Clue {
  :mark(mark) = clue else panic("only a mark can be denied")
  :lacks(mark)
}

// The marks that a sighting speaks of, and the towns where someone has family or a godchild.
pub fn clues_in_sighting(sentence: Str) -> List<Clue> {
  words_of(sentence).filter_map(word => {
    if Postmark.from_name(word) is some(town) {
      return some(
        if sentence.contains("godson") { Clue.godchild_in(town) } else { Clue.family_in(town) }
      )
    }

    clue = try meaning_of(word)
    if clue is :mark(_) { some(clue) } else { none }
  })
}

table meaning_of(word: Str) -> Clue? {
  "thrupp"                              => :surname("Thrupp")
  "ward"                                => :surname("Ward")
  "mr"                                  => :title(:mr)
  "miss"                                => :title(:miss)
  "colonel"                             => :title(:colonel)
  "married"                             => :title(:mrs)
  "captain"                             => :title(:captain)
  "man" or "gentleman" or "him"         => :man
  "lady" or "landlady" or "authoress"   => :woman
  "widow"                               => :widow
  "digs"                                => :trade(:sexton)
  "likeness"                            => :trade(:photographer)
  "soldier"                             => :trade(:soldier)
  "bees"                                => :trade(:beekeeper)
  "scholar"                             => :trade(:pupil)
  "fish"                                => :trade(:fishmonger)
  "signalman"                           => :trade(:signalman)
  "books"                               => :trade(:librarian)
  "sallow"                              => :village(:sallow)
  "ambry"                               => :village(:ambry)
  "wendmouth" or "seaside"              => :village(:wendmouth)
  "mill"                                => :near(:mill)
  "ducks"                               => :near(:pond)
  "church"                              => :near(:church)
  "tree"                                => :near(:oak)
  "bandstand"                           => :near(:bandstand)
  "light"                               => :near(:lighthouse)
  "red"                                 => :door(:red)
  "green"                               => :door(:green)
  "blue"                                => :door(:blue)
  "yellow"                              => :door(:yellow)
  "black"                               => :door(:black)
  "tall" or "duck"                      => :mark(:tall)
  "whistle" or "whistles" or "whistler" => :mark(:whistles)
  "bicycle" or "bicyclist"              => :mark(:bicycle)
  "motor-car"                           => :mark(:motor_car)
  "parrot"                              => :mark(:parrot)
  "marrow"                              => :mark(:marrow)
  "skates" or "skater"                  => :mark(:skates)
  "cornet"                              => :mark(:cornet)
  "christmas"                           => :mark(:father_christmas)
  else                                  => none
}

const idle_words = words_of(
  "among and at behind below beside big by cold dear does door down eminent father grower my near "
    + "nether of old on our player shop stamps that the to took under who with young"
)

// Whether a letter or a sighting has any of the phrases by which a player would know this affair.
fn speaks_of(text: Str, affair: Affair) -> Bool {
  phrases_for(affair).any(phrase => text.contains(phrase))
}

table phrases_for(affair: Affair) -> List<Literal> {
  :spare_room   => [" room"]
  :knitting     => ["knitting", "woolly"]
  :quarrel      => ["brother"]
  :going_to_sea => ["going to sea", "BOY WANTED"]
  :birthday     => ["happy returns"]
  :bones        => ["a bone", "quarry"]
  :specimen     => ["heaviest"]
  :queen        => ["Queen", "Palace"]
  :bats         => ["bats"]
  :language     => ["language", "swears"]
  :lost_head    => ["husband's head", "top of the stone knight"]
  :accident     => ["June"]
  :sleep        => ["sleep", "woken"]
  :mixture      => ["mixture", "prescriptions"]
  :ironwork     => ["gate that you made"]
  :promotion    => ["signal box"]
  :manuscript   => ["manuscript", "novel"]
  :umbrella     => ["have your umbrella", "lost an umbrella"]
  :debt         => ["owing", "never paid"]
  :photograph   => ["photograph", "every plate"]
  :mr_finch     => ["most particular", "marry me", "looking up the line"]
  :licence      => ["licence"]
  :leap_year    => ["leap year"]
  :souls        => ["souls", "soles"]
  :goose        => ["goose"]
  :pudding      => ["pudding"]
  :dinner       => ["dinner"]
  :hind_legs    => ["hind legs"]
  :low_note     => ["low note"]
  :angel        => ["angel"]
  :squeak       => ["in the night with a"]
  :pheasants    => ["pheasants"]
  :slide        => ["playground"]
  :ghost        => ["white figure", "white all over"]
  :tides        => ["tide tables"]
  :lodger       => ["lodger"]
  :ladder       => ["ladder"]
  :plesiosaur   => ["plesiosaur"]
  :stokehold    => ["stokehold"]
  :woodpeckers  => ["woodpeckers"]
  :navigation   => ["navigation"]
  :eel          => [" eel"]
}

// Every affair that the text speaks of.
pub fn affairs_in(text: Str) -> List<Affair> {
  Affair.all.filter(affair => speaks_of(text, affair))
}

// The sentences that speak of an affair or a clue, but have a word that might deny it. Only a
// person can tell whether it does.
pub fn possible_denials(text: Str) -> List<Text> {
  sentences = text.replace("?", ".").split('.').list().map(sentence => Text(sentence.trim()))
  sentences.filter(sentence => {
    is_telling = not affairs_in(sentence).is_empty() or not clues_in_sighting(sentence).is_empty()
    is_telling and words_of(sentence).any(word => negatives.has(word) or word.ends_with("n't"))
  })
}

const negatives = words_of("cannot neither never no nobody none nor not nothing without")

// Whether a card has any of the words by which Mr. Finch might be told to write, or when to.
pub fn urges_writing(text: Str) -> Bool {
  has_any_word(text, "ask friday post send today tomorrow write")
}

// Whether it has any by which it might say what his last letter was, or what came of it.
pub fn foretells_ending(text: Str) -> Bool {
  has_any_word(text, "accepted engaged late marry proposal proposed weather wedding yes")
}

// Whether it has any by which it might take Christmas Day to be still to come.
pub fn looks_to_christmas(text: Str) -> Bool {
  ["by Christmas", "for Christmas", "on Christmas", "Christmas Eve"].any(it => text.contains(it))
    or has_any_word(text, "tomorrow tonight wednesday thursday friday")
}

fn has_any_word(text: Str, sought: Str) -> Bool {
  words_of(text.replace("?", ".").replace("!", ".")).any(word => words_of(sought).has(word))
}

expect clues_in_address("with the blue door", :london) == [:door(:blue)]
expect clues_in_address("who does NOT whistle", :leeds) == [:lacks(:whistles)]
expect clues_in_address("My sister", :york) == [:woman, :family_in(:york)]
