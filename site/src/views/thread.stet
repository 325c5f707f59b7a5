// A letter and the postcards that came of it.
import ../pictures/portraits { Portrait }
import ../pictures/postage { Postage }
import ../rules/addresses { written }
import ../rules/deliveries { Outcome }
import ../rules/letters { Letter }
import ../rules/postcards { Postcard }
import ../rules/threads { Thread }
import ../words/contents { message, sender }

table stamp_for(outcome: Outcome) -> Str {
  :as_addressed      => "As addressed"
  :passed_on         => "Passed on"
  :stranger_answered => "Happy mistake"
  :returned          => "Returned"
}

pub view ThreadHeading(thread: Thread) {
  live outcome = thread.latest.outcome()

  <span class="heading">
    <strong class="thread-title">
      if thread.story() is some(story) { {story.title} } else { "“{written(thread.letter)}”" }
    </strong>
    <span class="caption outcome outcome-{@outcome.name}">{stamp_for(@outcome)}</span>
  </span>
}

pub view Cards(thread: Thread, shows_letter: Bool) {
  <div class="cards">
    if shows_letter {
      <p class="letter"><b>"{sender(thread.letter).name} wrote: "</b>{message(thread.letter)}</p>
    }
    for i, card in thread.cards key i { <Card letter={thread.letter} card={card}/> }
    if thread.has_more_to_come {
      <p class="sequel">"To be continued in the next pouch…"</p>
    } else if thread.is_too_late {
      <p class="sequel">"A courtship, but it came too late."</p>
    } else if thread.story() is some(story) {
      <p class="sequel">{story.kind.last_word}</p>
    }
  </div>
}

view Card(letter: Letter, card: Postcard) {
  live resident = card.resident(letter)

  <article class="postcard" class.from-sender={card.writer == :sender}>
    <p class="words">{card.words}</p>
    <footer>
      <div class="postage">
        <Postage
          town={@resident?.station.label else letter.postmark.label}
          season={letter.season}
          leg={card.leg - 1}
        />
      </div>
      if @resident is some(person) {
        <Portrait person={person}/>
        <cite>{person.full_name()}</cite>
      } else {
        <cite>{sender(letter).name}</cite>
      }
    </footer>
  </article>
}
