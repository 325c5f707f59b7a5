# To the Tall Miss Ward

It's October 1908, and you're the sorting clerk on a mail train in a valley where nobody can address a letter. There are 21 letters to deliver to 18 people in five days. Sixteen of those letters would do more good at the wrong door, and a signalman has been meaning to propose for nineteen years. Then come back for Christmas week, and see what October has led to.

    stet run --watch    # serves the page at http://127.0.0.1:8080

The page is HTML and SVG, and is written in Stet, whose pages are experimental. It has been tried only in Chromium.

## How to play
1. Read the envelope. The window, the directory, the postmark and your notes say who is meant, and the lamp shows what's inside.
2. Choose a house or a name, and bag the letter. You can also drag it to a house, or take it back out of a bag.
3. Fling the bag, and read the postcards that come back. There's no timer.

The browser saves your place. Your pencilled notes, and the stories that you've found, last from one week to the next. Every way to start again asks first, and says what would be lost. If another tab changes the week while you're flinging a bag, going on or starting again, that's called off, and a notice says so.

## Christmas week
October's ending offers “On to Christmas”: Monday 21 to Friday 25 December, under snow. The people, the timetable and the rules are the same. The rack, bags, houses and tally have only Christmas's letters, but October's notes and postcards can still be read, and its sightings still count.

- **Twelve letters come every Christmas,** and most of them come aboard far from home. Eight can begin a new story.
- **Each friendship that began in your October brings one more,** for the stranger who answered.
- **One comes on Monday's first run, by October's ending:** Mr. Finch's marriage licence, his proposal back from the Dead Letter Office, or the tall Miss Ward's own, since it's a leap year. The week ends happily just when that letter is in its owner's house.

You can start Christmas again from the same October, or go back to a fresh October. At Christmas, nothing on the page but your own pencilled notes speaks of a story or an ending that your October didn't have.

## Kept stories
The Postcards book has a last heading, “From earlier weeks”, for the stories that you've found and that it doesn't already have above. They go in the order in which the endings list them, October's first. The heading is left out when there are none.

- **A kept story always reads the same,** however you began it and however little of it had come. It's told in full, as if its letter had gone straight to the stranger in the first bag that it could. So it has the postmarks of that telling, no card from anybody who passed it on, and a courtship's usual cards.
- **At Christmas, an October story that this October didn't have is left out.** It still counts as found, and is back in the next October. Christmas's kept stories can be read in both weeks.
- **When you begin it again,** it leaves that list, and comes pouch by pouch.
- **A story that you haven't found can't be read,** no story is in the book twice, and starting again never loses one.
- **Kept stories make no difference** to the rack, bags, houses, pouches, notes or tally.

## What stays in sight
- **An entry that you open** in the Postcards book shows its title and its letter. The book scrolls just far enough for that.
- **A name that you choose** stays where it is in its book. The notes begin with the village in the window, but keep their order while a card is on the desk. In a window of one column, the whole page still goes up to the card, and the book is as you left it when you scroll back.
- **The guard's advice** is wholly in sight when a pouch closes on a new run, or a week begins. The page scrolls up to him if it has to.
- **In high contrast,** dark or light, a postmark's town and date have a contrast of at least 4.5 to 1.

## The rules, and what's proved
The proofs cover any moves in any order, in both weeks, so no edited list of moves can break these rules. No rule is left to a check at run time. Two gaps apply to all of them:
- **The proofs are of the rules, and not of the page around them.** It's only tested that each button makes the right move, that moves and found stories are saved and read back, and that the page draws what the rules say.
- **No proof reads English.** Each line of an address has its clues recorded beside it, each letter its subject, and each sighting its fact. The proofs use those. That the words say the same is only tested.

The three main rules:
- **Every letter has one intended recipient, who matches all of its address clues.** It's proved that they do, that nobody else does, and that the letter comes aboard in time to reach them. In October, it comes on a run to their station. Relations in the valley have family in the same towns, so working out who is related gives no second match. The proof takes relations to be the two Thrupps and the two Miss Wards of Wendmouth. That the words name no others was checked only by reading, and who each kind of clue describes is only tested.
- **A wrong recipient answers only if the contents could concern them.** Each letter has a subject, and each person has some affairs of their own. It's proved that a reader answers just when the subject is one of those, passes the letter on when it's only of the same kind, and otherwise returns it. A letter is passed only to someone that it concerns, and never past such a person at a nearer station, or a nearer door in the reader's own village. No house ever keeps a letter that doesn't concern it, and every stranger who would answer has a story.
- **Each letter is in exactly one bag, house or sorting slot.** It's proved that a letter is nowhere until it's due aboard, that it then goes in the rack, and that from then on it's in just one place. Bagging or taking back a letter moves no other. A fling loses none, and moves just those in that station's bag. The letter on the desk is a closer look at one that's still in its slot.

These are proved too:
- **Deliveries.** A fling delivers each letter in the bag once, to the name on its label. No move makes any other delivery, or undoes one. A letter is in a house just when someone has answered it, and it's that person's house.
- **Bagging.** A letter can be bagged for someone just when it's in the van, their station has a call to come, and they haven't had it before. Whoever returned the proposal in October can't be sent it at Christmas. No letter is left in a bag on Friday night.
- **Flinging.** No bag is flung with a letter in the rack, unless you've said yes to a question. What the question says, and that a fling is called off if another tab has changed the week, are only tested.
- **Starting again.** No way of starting again goes ahead unless you've said yes to a question, and none loses a story that you've found. That doesn't cover a save that can't be read, which loses the week and every found story without asking.
- **Mr. Finch.** His last letter in October is the proposal if a stranger answered one of the others by Thursday night, and is otherwise about the weather. That week ends in an engagement just when the proposal is in the tall Miss Ward's house.
- **Christmas follows its October.** Christmas comes only after a finished October, and no move at Christmas changes that October. Each week has only its own letters. That “On to Christmas” carries over the very October that you worked is only tested.
- **Christmas's first letter** is the licence just when the proposal reached Miss Ward, the proposal again just when it was left in the van, and her own just when he wrote about the weather. It comes on Monday's first run, and concerns only its owner. The week ends happily just when it's in that person's house, and sadly just when it's in the van.
- **Friendships.** A friendship brings one letter at Christmas just when you began it in that October. It's from the same sender, is for the stranger who answered, and concerns nobody else.
- **The tally.** It counts just the letters that are with their owners, with strangers and in the van. On Friday night those come to 21, or at Christmas to 13 and one for each of October's friendships. A story counts just when its letter is in its stranger's house, and every story's letter comes aboard in time to get there. The clerk's standing goes by the numbers given below.
- **The notes.** The fact behind each sighting is true, and no sighting is in the notes early. Each delivery leaves a note, which says “Answers to” if its reader matches the whole address, and otherwise “Is not”. That a sighting is filed under the right name, and that the notebook still has October's notes at Christmas, are only tested.
- **“Check against the address”** is never wrong when it says that a line fits or doesn't. It's in doubt only about someone's family or godchild, or a mark such as being tall, that hasn't been sighted yet, and it never gives those away. At Christmas, all of October's sightings count.
- **Postcards.** A delivery's first card is from its reader, and is due in the next pouch. All of its cards are due by the end of the week. The owner sends the letter's proper reply, a stranger who answers begins their own story, and a reader who doesn't keep the letter writes only to the clerk. A letter's entry in the Postcards book has just its own cards that are due so far. That every delivered letter has an entry, and that each card comes in one pouch, are only tested.
- **Friday night's courtships.** A courtship has a different set of cards just when the week's last bag began it. It's marked as too late just when that's so and Mr. Finch's last letter was about the weather. That those cards suit the week is only tested.
- **Kept stories.** You've found a story just when the save lists it, or its letter is in its stranger's house in this October or its Christmas. The Postcards book has each of those once, and no other, except that at Christmas it has an October story just when this October did. Those that it doesn't have above go under “From earlier weeks”. There it has all of its usual cards and no others, dated from the first bag that could reach its stranger, and is never unfinished or too late. The order of that list, and that a story leaves it as soon as it's begun again, are only tested.

The two rules about saying yes to a question are claimed in app.stet, and rest on Stet's experimental model of a page. That starting again loses no story is claimed in game.stet, and the rest are in site/src/rules.

## What's only tested
- That the words match the recorded clues, subjects and facts. The tests read each address word by word with a glossary of their own (words/glossary.tests), which stops at a word that it doesn't know. They look in each letter and sighting for a phrase that gives its subject or fact, and stop at a new sentence that has both such a phrase and a word like “not”. They would miss a denial that's put some other way.
- That no courtship's card in the last pouch tells Mr. Finch to write, or gives away an ending. The tests try every reader on every leg, and look for words such as “post”, “write” and “wedding”.
- That kept stories make no difference to the rack, bags, houses, pouches, notes or tally. A week is made from its moves alone, and the tests compare six moments of a careless year with all 24 stories found and with none.
- That nothing of Christmas's own speaks of a story or an ending that didn't happen. After each October story and each ending, the tests gather all that Christmas could say, and look in it for telltale phrases such as “plesiosaur” and “licence”. They look in the same way for a card that takes Christmas Day to be still to come. With all 24 stories found, they also read the whole page after each of October's endings, opening every entry, and find it the same as if no other October had been worked.
- That October is as it was before there was a Christmas. The tests keep digests of what everybody does with each of its letters, and of the deliveries, cards, tally and ending of 200 careless weeks. One card has been reworded since, for Percy's godmother.
- That the twelve letters come on every day, that at least six name no village and come aboard on a run to another, and that eight have one stranger each and three or four cards.
- Each letter can be worked out when it arrives, but for the first one to the tall Miss Ward, for which you have only the portraits. Each story has been hinted at by then too.
- The days and dates, which letters are Mr. Finch's, how an address is quoted, and the order of the notes.
- The directory's order, and its search, which is tried at each letter of every word in an entry or a title.
- Turning a save back into moves, where starting again goes back to, that it adds no story, what its questions say, and that the browser keeps pencilled notes and stories from week to week.
- All that the page draws and does. The tests read back every envelope and postmark, index card, door and landmark, and measure how high each portrait sits, to compare with its description. They play both weeks through, and try dragging with a mouse and a finger, interrupted drags, scrolling during a drag, a long rack, a full pouch, reloads, two tabs, a damaged save, full storage, windows from 320 to 1421 pixels wide and random clicks. Most of them run in Chromium, since the rack is measured as it's scrolled. With `--scripts`, test/legibility.sh also measures the contrast of the words in screenshots, and test/high_contrast.py that of the postmarks in Chromium's emulation of high contrast. Both need Python.
- That what you're reading stays in sight. The tests open each entry and choose each name by mouse, finger and keyboard, and look for the guard after each pouch and each way to begin a week, on a laptop and a phone.

That the replies, the stories and the guard's advice make sense of their letters was checked only by reading.

## Where the brief was silent
- The letters and people are written by hand, and are the same each time that a week is worked.
- A letter that's bagged for a station that has been passed goes the next day. Nothing can be bagged for a station after its call on Friday, or for someone who has already returned that letter.
- Before a fling, the clerk is asked whenever the rack isn't empty. The question counts every letter in the rack and none in a bag, and never depends on whose they are. Before Friday's last bag, it says that they will never be delivered.
- The directory opens in order of surname and then forename. Its search also knows Captain, Colonel, Doctor and Reverend in full, though it prints them short.
- The portrait on an index card tells a screen reader whether its sitter is high in the frame, low or in the middle. That isn't a note, so “Check against the address” doesn't use it.
- Whenever the letter on the desk or the rest of the rack changes, the rack scrolls just far enough to show its slot. The page doesn't move.
- A long index card makes the desk taller, but not the book beside it.
- A slot shows its letter's whole address, so two read alike only when their addresses do.
- An ending's buttons come before its list of stories, so that they're in sight at 1280 by 800.
- A full pouch scrolls above the button that goes on, which stays in sight.
- A returned letter is stamped with the first four people who sent it back, and a count of the rest.
- A save that can't be read starts a fresh week with no stories found. Its text is kept in the browser, under “progress.unread”.
- At Christmas, October's notes are in faded ink. An index card has Christmas's first, and scrolls. The album has Christmas's postcards, and then October's.
- The question before “Work the week again” speaks of the Christmas that would be lost. The one before “Start the week again”, beside the title, doesn't, even at October's ending.
- A model clerk is told something else at Christmas, since by then something has happened in the valley.
- A save that has gone on to Christmas, or has found one of its stories, can't be read by an earlier version of the page.
- Whoever passes a letter on takes it to the nearest person that it might concern, who may be the wrong one too.
- Postcards are properly addressed, so you read them and don't have to sort them.
- Mr. Finch proposes only if a stranger has answered one of his letters by Thursday night.
- A courtship that Friday's last bag begins has three cards of its own, which don't tell him to write and suit any ending. If his last letter was about the weather, it closes by saying that it came too late. It counts as a story either way.
- Six letters or more left in the van make you a hoarder. Otherwise ten stories make you the valley's providence, or six at Christmas, and three a meddler. A model clerk has no stories, and no letter passed on or left in the van, though one may have come back and been sent again. Anyone else is haphazard.

## The code
| In site/src | What it has |
|-|-|
| rules/ | The valley, the letters and the week, with their claims. Begin at week.stet. legacy.stet has what October leaves to Christmas, and kept.stet the stories that outlast both |
| rules/proofs/ | The lemmas behind the week, its tally and the kept stories |
| words/ | What everybody writes and says |
| game.stet, attention.stet, duties.stet | The saved game, what's selected, and what the clerk can do |
| views/, pictures/ | The page and its drawings, each with its own styles |

The page uses Stet's look, icons, dialogs, tabs, toasts and tooltips, extra/data_table for the directory, and extra/sortable/dragging to carry a letter. It leaves out these parts:
- extra/sortable's lists, since a letter is dropped on a house in a picture, and nothing is put in order.
- extra/zoomable, since a village is a row of buttons that only has to scroll sideways on a phone.
- extra/panes, since the window's picture sets the proportions of the van.
- The combobox and shortcuts, since the directory has its own search, and there are only a few buttons to press.
