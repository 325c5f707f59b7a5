# To the Tall Miss Ward

It's October 1908, and you're the sorting clerk on a mail train in a valley where nobody can address a letter. You have five days to deliver 21 letters to 18 people in three villages. Sixteen of those letters would do more good at the wrong door, and Mr. Finch, the signalman, has been meaning to propose for nineteen years. Then you come back for Christmas week, and see what October has led to.

The game is a web page of HTML and SVG. It's written in Stet, whose pages are experimental, and it has been tried only in Chromium.

## Run it
You need Stet, and Node 22.15 or later. Run this in the project's folder:

    stet run --watch

1. Open http://127.0.0.1:8080, and click **To the sorting desk**.
2. The letter on the desk is for “The widow near the mill, Nether Sallow”. That's Mrs. Pike, but **Hold it to the lamp** shows that its sender wants a room, which Mrs. Loam has.
3. Click the house marked **Mrs. Loam**, and then **Bag it for Mrs. Loam**.
4. The next letter is for “Mr. Thrupp at the red door”. Click **Mr. J. Thrupp**, and then **Bag it for Mr. J. Thrupp**.
5. Click **Fling the bag**. A pouch comes aboard, and its first postcard, from Mrs. Loam, begins the story “A Room That Does Not Tick”:

> I cannot think who told you, for I had only just thought of it myself. It was my husband's room. Nothing in it ticks. I should warn you that the garden hums.

There's no timer. The train makes one run to each station every day, and unbagged letters wait in the rack. The window, the directory, the postmark and your notes say who is meant. You can choose a name in place of a house, drag a letter to a house, or take it back out of a bag. The letters and people are written by hand, and are the same each time that a week is worked.

## What's proved, and what's only tested
Each rule below is marked as proved or as only tested. The proofs cover any moves in any order, in both weeks, so no edited list of moves can break a proved rule. No rule is left to a check at run time. Two gaps apply to every proof:
- **The proofs are of the rules, and not of the page around them.** It's only tested that each button makes the right move, that moves and found stories are saved and read back, and that the page draws what the rules say.
- **No proof reads English.** Each line of an address has its clues recorded beside it, each letter its subject, and each sighting its fact. The proofs use those, and it's only tested that the words say the same. That the replies, the stories and the guard's advice make sense was checked only by reading.

These commands check everything in about five minutes. The second needs Chromium and Python.

    stet prove --thorough
    stet test --thorough --scripts

## The rules

### Addresses
These are proved:
- **Every letter has one intended recipient, its owner, who matches all of its address clues.** Everyone else is a stranger, and doesn't match.
- A letter comes aboard in time to reach its owner. In October, it comes on a run to their station.
- Relations have family in the same towns, so working out who is related gives no second match. The proof takes relations to be the two Thrupps and the two Miss Wards of Wendmouth. That the words name no others was checked only by reading.

These are only tested:
- Each kind of clue describes the right people, and an address is quoted as it's written.
- Each letter can be worked out when it arrives, but for the first one to the tall Miss Ward, for which you have only the portraits.

### Bagging and flinging
These are proved:
- **Each letter is in exactly one bag, house or sorting slot.** It's nowhere until it's due aboard, and then it goes in the rack. The letter on the desk is a closer look at one that's still in its slot.
- A letter can be bagged for someone just when it's in the van, their station has a call to come, and they haven't had it before. Bagging or taking back a letter moves no other.
- A fling delivers each letter in that station's bag once, to the name on its label. It moves no other letter, and loses none. No move makes any other delivery, or undoes one.
- No letter is left in a bag on Friday night.
- No bag is flung with a letter in the rack, unless you've said yes to a question.

These are only tested:
- The days and dates follow the timetable, and a letter that's bagged for a station that has been passed goes the next day.
- The question counts every letter in the rack and none in a bag, and never depends on whose they are. Before Friday's last bag, it says that they will never be delivered.

### At the wrong door
Each letter has a subject, and each person has some affairs of their own. These are proved:
- **A wrong recipient answers only if the contents could concern them.** A reader answers just when the subject is one of their affairs. They pass the letter on when it's only of the same kind as one, and otherwise return it to the rack.
- A letter is passed only to someone that it concerns, who may be the wrong person too. It never goes past such a person at a nearer station, or at a nearer door in the reader's own village.
- A letter that's passed on arrives at once, even in a village that has had its last call.
- A letter is in a house just when someone has answered it, and it's that person's house. No house keeps a letter that doesn't concern it.
- Every stranger who would answer a letter has a story, which is a friendship, a muddle or a courtship. Its letter comes aboard in time to reach them, and it has begun just when the letter is in the stranger's house.

These are only tested:
- When two people are the same number of stations away, a letter is passed to the one who is fewer doors away, as if the three streets were laid end to end along the line. So Mr. Mudd, at Nether Sallow's end of Cold Ambry, passes the cornet player's letter to Mr. S. Thrupp, and not to its owner in Wendmouth.
- If they're the same number of doors away too, the owner gets it. So Mr. Bellini, who lives two doors from each captain, passes the letter about the parrot to Capt. Rudd.
- Each story has been hinted at by the time that its letter arrives.

### Postcards
Postcards are properly addressed, so you read them and don't have to sort them. They come in the pouch after each station, and are copied into the Postcards book. These are proved:
- A delivery's first card is from its reader, and is due in the next pouch. All of its cards are due by the end of the week.
- The owner sends the letter's proper reply, and a stranger who answers begins their own story. A reader who doesn't keep the letter writes only to the clerk.
- A letter's entry in the Postcards book has just its own cards that are due so far.

It's only tested that every delivered letter has an entry, and that each card comes in one pouch.

### Mr. Finch
A courtship is a story that begins when a stranger answers one of his letters. These are proved:
- His last letter in October is the proposal if a stranger answered one of the others by Thursday night, and is otherwise about the weather.
- October ends in an engagement just when the proposal is in the tall Miss Ward's house.
- A courtship has a different set of cards just when the week's last bag began it. It's marked as too late just when that's so and his last letter was about the weather. It counts as a story either way.

These are only tested:
- The letters that count as his are the ones that he signs.
- A courtship that the last bag begins has three cards, which suit any ending. No courtship's card in the last pouch tells him to write, or gives an ending away.

### The notes and the directory
These are proved:
- The fact behind each sighting is true, and no sighting is in the notes early.
- Each delivery leaves a note, which says “Answers to” if its reader matches the whole address, and otherwise “Is not”.
- “Check against the address”, on a person's index card, is never wrong when it says that a line fits or doesn't. It's in doubt only about someone's family or godchild, or a mark such as being tall, that hasn't been sighted yet, and it never gives those away.

These are only tested:
- Each sighting is filed under the right name, and a person's notes are in the order that they were made.
- The portrait on an index card tells a screen reader whether its sitter is high in the frame, low or in the middle. That isn't a note, so the check doesn't use it.
- The directory opens in order of surname and then forename. Its search also knows Captain, Colonel, Doctor and Reverend in full, though it prints them short.

### The end of a week
These are proved:
- The tally counts just the letters that are with their owners, with strangers and in the van. On Friday night those come to 21, or at Christmas to 13 and one for each of October's friendships.
- Six letters or more left in the van make you a hoarder. Otherwise ten stories make you the valley's providence, or six at Christmas, and three make you a meddler. A model clerk has no stories, and no letter passed on or left in the van, though one may have come back and been sent again. Anyone else is haphazard.

It's only tested that a model clerk is told something else at Christmas, since by then something has happened in the valley.

### Christmas week
October's ending offers “On to Christmas”, which runs from Monday 21 to Friday 25 December, under snow. The people, the timetable and the rules are the same. These are proved:
- Christmas comes only after a finished October, and no move at Christmas changes that October.
- Each week's rack, bags, houses and tally have only its own letters.
- One letter comes on Monday's first run, and concerns only its owner. It's Mr. Finch's marriage licence just when the proposal reached Miss Ward. It's the proposal, back from the Dead Letter Office, just when that was left in the van. It's the tall Miss Ward's own proposal, since 1908 is a leap year, just when he wrote about the weather.
- The week ends happily just when that letter is in its owner's house, and sadly just when it's in the van.
- Whoever returned the proposal in October can't be sent it at Christmas.
- A friendship brings one more letter just when you began it in that October. It's from the same sender, is for the stranger who answered, and concerns nobody else.
- All of October's sightings still count in “Check against the address”.

These are only tested:
- “On to Christmas” carries over the very October that you worked.
- Twelve letters come every Christmas, with at least one each day. At least six name no village, and come aboard on a run to another. Eight have one stranger each, and a story of three or four cards.
- October's notes and postcards can still be read. Its notes are in faded ink. An index card has Christmas's notes first, and scrolls, and the Postcards book has Christmas's cards first.
- Nothing on the page but your own pencilled notes speaks of a story or an ending that your October didn't have. No card takes Christmas Day to be still to come.

### Kept stories
These are proved:
- You've found a story just when the save lists it, or it has begun in this October or its Christmas.
- The Postcards book has each found story once, and no other, except that at Christmas it leaves out an October story that this October didn't have. That story still counts as found, and is back in the next October. Christmas's stories can be read in both weeks.
- A found story that has no entry this year is kept under the book's last heading, “From earlier weeks”.
- A kept story always reads the same, however you began it and however little of it had come. It's told as if its letter had gone straight to the stranger in the first bag that it could, and is dated from that bag. So it has all of its usual cards and no others, and is never unfinished or too late.

These are only tested:
- Kept stories go in the order in which the endings list them, October's first. The heading is left out when there are none.
- A story that you begin again leaves that list at once, and comes pouch by pouch.
- Kept stories make no difference to the rack, bags, houses, pouches, notes or tally.

### Saving and starting again
The browser saves your place. You can start October again, start Christmas again from the same October, or go back from Christmas to a fresh October. It's proved that none of those goes ahead unless you've said yes to a question, and that none loses a story that you've found.

These are only tested:
- Starting again goes back to the first morning of the week that you chose. It adds no story, and keeps your pencilled notes.
- Each question says what would be lost. The one before “Work the week again” speaks of the Christmas that would be lost. The one before “Start the week again”, beside the title, doesn't, even at October's ending.
- If another tab changes the week while you're flinging a bag, going on or starting again, that's called off, and a notice says so.
- A save that can't be read starts a fresh week with no stories found, without asking. Its text is kept in the browser, under “progress.unread”.

### What stays in sight
These are all only tested:
- An entry that you open in the Postcards book shows its title and its letter. The book scrolls just far enough for that.
- A name that you choose stays where it is in its book. The notes begin with the village in the window, but keep their order while a card is on the desk. A long card makes the desk taller, but not the book beside it. In a window of one column, the whole page goes up to the card, and the book is as you left it when you scroll back.
- The guard's advice is wholly in sight when a pouch closes on a new run, or a week begins. The page scrolls up to him if it has to.
- Whenever the letter on the desk or the rest of the rack changes, the rack scrolls just far enough to show its slot. The page doesn't move.
- A slot shows its letter's whole address, so two read alike only when their addresses do.
- A returned letter is stamped with the first four people who sent it back, and a count of the rest.
- A full pouch scrolls above the button that goes on, which stays in sight.
- An ending's buttons come before its list of stories, so that they're in sight at 1280 by 800.
- In high contrast, dark or light, a postmark's town and date have a contrast of at least 4.5 to 1.

## Known limits
- The directory finds nobody for a name with an initial, such as “Miss E. Ward”.
- The ending “She has still not heard” says that Mr. Finch takes her silence for an answer, even if he was sent the dead letter and knows better.
- At 1280 by 800, a default font of 20 pixels or more can push the buttons beside the title off the window.
- A save that has gone on to Christmas, or has found one of its stories, can't be read by a version of the page that has no Christmas.

## How the tests work
- **The tests of the words** read addresses, letters and sightings with a glossary of their own. They look for a denial by words like “not”, and for a card that gives too much away by words like “wedding”, so they would miss one that's put some other way.
- **The tests of the rules** keep digests of October's outcomes, since a save is a list of moves, and a changed rule would rewrite weeks that have been played.
- **The tests of the page** read back every envelope, index card, door and landmark, and play both weeks through. They try a mouse, a finger and the keyboard, interrupted drags, reloads, two tabs, full storage, windows from 320 to 1421 pixels wide and random clicks.
- **The scripts in test/** measure the contrast of the page's words, and of its postmarks in Chromium's emulation of high contrast.

## The code
| In site/src | What it has |
|-|-|
| rules/ | The valley, the letters and the week, with their claims. Begin at week.stet. legacy.stet has what October leaves to Christmas |
| rules/proofs/ | The lemmas behind those claims |
| words/ | What everybody writes and says |
| game.stet, attention.stet, duties.stet | The saved game, what's selected, and what the clerk can do |
| app.stet, views/, pictures/ | The page and its drawings, each with its own styles. views/album.stet draws the Postcards book |

Three claims are outside rules/. The two about saying yes to a question are in app.stet, and rest on Stet's experimental model of a page. The one that starting again loses no story is in game.stet.

A test is in the .tests file beside the code that it tries, or in one that's named for its subject, such as two_tabs.tests. Shared steps are in rules/clerk.tests for making moves, views/player.tests for working the page, and views/boxes.tests for measuring it. Some spec functions and tests' tables look like copies of the code that they check, as `is_due` does of `is_written`. Keep them apart, or one slip would change both.

The page uses Stet's look, icons, dialogs, tabs, toasts and tooltips, extra/data_table for the directory, and extra/sortable/dragging to carry a letter. It leaves out extra/sortable's lists, since nothing is put in order, and extra/zoomable, since a village only has to scroll sideways. It leaves out extra/panes, since the window's picture sets the van's proportions, and the combobox and shortcuts, since the directory has its own search and there are few buttons.
