// The end of the week: what became of Mr. Finch, the tally, and the stories that are left to find.
import ../duties
import ../game
import ../pictures/finale { Finale }
import ../pictures/portraits { Portrait }
import ../rules/report { Report, report_on }
import ../rules/stories { Story, stories_of }
import ../words/endings

pub view EndOfWeek() {
  live report = report_on(game.week)
  live stories = stories_of(game.week.season())
  live found = @stories.count(story => game.stories_found.has(story))

  <article class="ending">
    <Finale ending={@report.ending}/>
    <div class="sheet">
      <h2>{endings.headline(@report.ending)}</h2>
      <p>{endings.epilogue(@report.ending)}</p>
      <Tally report={@report}/>
      <p>
        <b>"From the Postmaster General: "</b>
        <i>{endings.memorandum(@report.standing(), @report.season)}</i>
      </p>
      <div class="choices">
        if @report.season == :october {
          <button class="primary" on.click={duties.go_on_to_christmas()}>"On to Christmas"</button>
          <button on.click={duties.ask_to_begin_again(:finished_october)}>
            "Work the week again"
          </button>
        } else {
          <button class="primary" on.click={duties.ask_to_begin_again(:christmas)}>
            "Work Christmas again"
          </button>
          <button on.click={duties.ask_to_begin_again(:both_weeks)}>"Work a fresh October"</button>
        }
      </div>
      <h3 class="caption">"{@found} of {@stories.size} stories found"</h3>
      <ul>
        for story in @stories { <Keepsake story={story}/> }
      </ul>
    </div>
  </article>
}

view Tally(report: Report) {
  <dl>
    <div><dt>"delivered as addressed"</dt><dd>{report.as_addressed}</dd></div>
    <div><dt>"passed on to the owner"</dt><dd>{report.passed_on}</dd></div>
    <div><dt>"answered by a stranger"</dt><dd>{report.stories.size}</dd></div>
    <div><dt>"left in the van"</dt><dd>{report.undelivered}</dd></div>
  </dl>
}

view Keepsake(story: Story) {
  if game.stories_found.has(story) {
    <li class="found"><Portrait person={story.stranger}/>{story.title}</li>
  } else {
    <li class="unfound">"Something about {story.letter.subject.label}…"</li>
  }
}
