// What's written on each envelope, and the clues that each line of it gives.
import ./clues { Clue }
import ./letters { Letter }
import ./people { Person }
import ./valley { Station }

pub data Line { words: Literal, clues: List<Clue> }

fn line(words: Literal, clues: List<Clue>) -> Line { Line { words, clues } }

pub fn Line.describes(self, person: Person) -> Bool { @clues.all(clue => clue.is_true_of(person)) }

// The whole address as one phrase, with a comma before the name of a village.
pub fn written(letter: Letter) -> Text {
  var text = ""
  for part in address(letter) {
    if Station.all.any(station => station.label == part.words) { text.add(",") }
    text.add(" {part.words}")
  }

  text.trim()
}

pub fn matches(letter: Letter, person: Person) -> Bool {
  address(letter).all(part => part.describes(person))
}

// Every letter's intended recipient matches all of its clues, and nobody else does.
claim every letter: Letter {
  every person: Person { matches(letter, person) == (person == letter.intended) }
}

pub table address(letter: Letter) -> List<Line> {
  :room          => [line("The widow", [:widow]), line("near the mill", [:near(:mill)]), at_sallow]
  :apology       => [mr_thrupp, line("at the red door", [:door(:red)]), at_sallow]
  :bone          => [line("The man who digs", [:man, :trade(:sexton)]), line("by the church", [:near(:church)])]
  :umbrella or :weather or :proposal or :dead_letter => [line("To the Tall", [:mark(:tall)]), miss_ward, at_wendmouth]
  :complaint     => [line("The Captain", [:title(:captain)]), line("with the parrot", [:mark(:parrot)]), at_wendmouth]
  :socks         => [line("Mother", [:woman, :family_in(:portsmouth)]), at_sallow]
  :gate          => [mr_thrupp, line("who does NOT whistle", [:lacks(:whistles)])]
  :insomnia      => [line("The lady", [:woman]), line("with the motor-car", [:mark(:motor_car)]), at_ambry]
  :runaway       => [line("My Godmother", [:woman, :godchild_in(:leeds)]), miss_ward]
  :likeness      => [line("The gentleman", [:man]), line("who took our likeness", [:trade(:photographer)]), line("at the seaside", [:village(:wendmouth)])]
  :queen         => [line("The widow", [:widow]), line("with the green door", [:door(:green)])]
  :rejection     => [line("The old soldier", [:trade(:soldier)]), line("under the big tree", [:near(:oak)])]
  :bats          => [line("The bicyclist", [:mark(:bicycle)]), line("behind the black door", [:door(:black)])]
  :overdue       => [miss_ward, line("below the light", [:near(:lighthouse)])]
  :vacancy       => [line("Him that whistles", [:man, :mark(:whistles)]), line("down by the ducks", [:near(:pond)])]
  :catalogue     => [line("The grower of THE marrow", [:mark(:marrow)]), at_sallow]
  :mixture       => [line("My sister", [:woman, :family_in(:cardiff)]), at_ambry]
  :regatta       => [line("The lady", [:woman]), line("who stamps the books", [:trade(:librarian)])]
  :hat           => [line("The young lady", [:woman]), line("on the bicycle", [:mark(:bicycle)])]
  :birthday      => [line("My granddaughter", [:woman, :family_in(:dublin)]), line("at the blue door", [:door(:blue)]), at_ambry]
  :licence       => [line("The gentleman", [:man]), line("at the yellow door", [:door(:yellow)])]
  :leap_year     => [line("To the Signalman", [:trade(:signalman)]), line("who whistles", [:mark(:whistles)])]
  :soles         => [line("The widow", [:widow]), line("at the red door", [:door(:red)])]
  :poulterer     => [line("The lady", [:woman]), line("beside the ducks", [:near(:pond)])]
  :pudding       => [line("The married lady", [:title(:mrs), :woman]), line("at the yellow door", [:door(:yellow)])]
  :pantomime     => [line("The cornet player", [:mark(:cornet)]), line("at the black door", [:door(:black)])]
  :oratorio      => [line("The skater", [:mark(:skates)]), line("near the bandstand", [:near(:bandstand)])]
  :angel         => [line("Him with the cornet", [:man, :mark(:cornet)]), line("and the green door", [:door(:green)])]
  :wrong_present => [line("Father Christmas", [:mark(:father_christmas)]), line("at the green door", [:door(:green)])]
  :invitation    => [line("My cousin", [:family_in(:dublin)]), line("behind the red door", [:door(:red)])]
  :slide         => [line("The bicyclist", [:mark(:bicycle)]), line("who skates", [:mark(:skates)])]
  :apparition    => [line("The whistler", [:mark(:whistles)]), line("at the red door", [:door(:red)])]
  :tides         => [line("The tall gentleman", [:mark(:tall), :man]), line("under the light", [:near(:lighthouse)])]
  :pheasants     => [line("The lady on skates", [:woman, :mark(:skates)]), line("at the blue door", [:door(:blue)])]
  :homesick      => [line("My landlady", [:woman]), line("among the bees", [:trade(:beekeeper)])]
  :ladder        => [line("My nephew", [:man, :family_in(:york)]), line("at the black door", [:door(:black)])]
  :lecture       => [line("The eminent scholar", [:trade(:pupil)]), line("under the big tree", [:near(:oak)])]
  :tea_cosy      => [line("Our Colonel", [:title(:colonel)]), at_ambry]
  :woodworm      => [line("The dear gentleman", [:man]), line("on the bicycle", [:mark(:bicycle)])]
  :prize         => [line("My Captain", [:title(:captain)]), line("by the bandstand", [:near(:bandstand)])]
  :reprint       => [line("The authoress", [:woman]), line("at the fish shop", [:trade(:fishmonger)])]
}

const mr_thrupp = line("Mr. Thrupp", [:title(:mr), :surname("Thrupp")])
const miss_ward = line("Miss Ward", [:title(:miss), :surname("Ward")])
const at_sallow = line("Nether Sallow", [:village(:sallow)])
const at_ambry = line("Cold Ambry", [:village(:ambry)])
const at_wendmouth = line("Wendmouth", [:village(:wendmouth)])
