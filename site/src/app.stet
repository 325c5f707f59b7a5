// To the Tall Miss Ward: two weeks of sorting vaguely addressed letters on a mail train.
import icons { Icon }
import widgets/dialog
import widgets/toasts
import widgets/tooltips
import ./duties
import ./game
import ./rules/moves { replay }
import ./views/bags { Bags }
import ./views/books { Books }
import ./views/desk { Desk }
import ./views/ending { EndOfWeek }
import ./views/guard { Guard }
import ./views/line { LineAndWindow }
import ./views/pouch { Pouch }
import ./views/rack { MeasuringScroller, RackScroller }
import ./views/welcome { Welcome }

with RackScroller = MeasuringScroller {}

// No bag is flung with a letter in the rack, unless the clerk has been asked and has agreed.
claim before game.fling(seen) {
  replay(seen).letters_in(:rack).is_empty() or dialog.confirm returned true
}

// No week is given up unless the clerk has been asked and has agreed.
claim before game.start_again(_, _) { dialog.confirm returned true }

var is_asking_for_help = false

fn close_instructions() {
  @is_asking_for_help = false
  game.mark_instructions_read()
}

view Page() {
  <div class="van light">
    <Masthead/>
    if not game.week.is_over() { <Guard/> }
    <main id="work" tabindex="-1" inert={duties.is_flinging}>
      if game.week.is_over() {
        <EndOfWeek/>
      } else {
        <LineAndWindow/>
        <Desk/>
        <Bags/>
      }
    </main>
    <Books/>
    if duties.is_pouch_open { <Pouch/> }
    if @is_asking_for_help or not game.has_read_instructions {
      <Welcome on.close={close_instructions()}/>
    }
    <dialog.ConfirmDialog/>
    <toasts.ToastList/>
    <tooltips.Tooltips/>
  </div>
}

view Masthead() {
  <header inert={duties.is_flinging}>
    <h1>"To the Tall Miss Ward"</h1>
    <IconButton label="How to play" on.click={@is_asking_for_help = true}>
      <Icon name={icons.circle_question_mark}/>
    </IconButton>
    if game.week.season() == :october {
      <IconButton label="Start the week again" on.click={duties.ask_to_begin_again(:this_october)}>
        <Icon name={icons.rotate_ccw}/>
      </IconButton>
    } else {
      <IconButton label="Start Christmas again" on.click={duties.ask_to_begin_again(:christmas)}>
        <Icon name={icons.rotate_ccw}/>
      </IconButton>
      <IconButton
        label="Go back to a fresh October"
        on.click={duties.ask_to_begin_again(:both_weeks)}
      >
        <Icon name={icons.leaf}/>
      </IconButton>
    }
  </header>
}

view IconButton(label: Str, children: view(), ...button) {
  <button class="brass icon" aria-label={label} data-tip={label} ...>children()</button>
}
