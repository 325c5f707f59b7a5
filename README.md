# To the Tall Miss Ward

It's October 1908, and you're the sorting clerk on a mail train in a valley where nobody can address a letter. There are 21 letters to deliver to 18 people in five days. Sixteen of those letters would do more good at the wrong door, and a signalman has been meaning to propose for nineteen years.

    stet run --watch    # serves the page at http://127.0.0.1:8080

The page is HTML and SVG, and is written in Stet, whose pages are experimental. It has been tried only in Chromium.

## How to play
1. Read the envelope. The window, the directory, the postmark and your notes say who is meant, and the lamp shows what's inside.
2. Choose a house or a name, and bag the letter. You can also drag it to a house, or take it back out of a bag.
3. Fling the bag, and read the postcards that come back. There's no timer.

The browser saves your week. Your pencilled notes, and the list of stories that you've found, last from one week to the next.

## The rules, and what's proved
- **Every letter has one intended recipient, who matches all of its address clues.** It's proved that they do, and that nobody else does.
- **A wrong recipient answers only if the contents could concern them.** Each letter has a subject, and each person has some affairs of their own. It's proved that a reader answers just when the subject is one of those, passes the letter on when it's only of the same kind, and otherwise returns it. A letter is passed only to someone that it concerns, and no house ever keeps one that doesn't. Every stranger who would answer has a story.
- **Each letter is in exactly one bag, house or sorting slot.** From the time that it comes aboard, it's proved to be listed once by one bag, one house or the rack, and by no other. Bagging or taking back a letter moves no other, and a fling loses none and moves just those in that station's bag. The letter on the desk is a closer look at one that's still in its slot.

It's also proved that the fact behind each sighting in your notes is true, that “Check against the address” is never wrong when it says that a line fits or doesn't, and that the week ends in an engagement just when the proposal is in the tall Miss Ward's house.

## What's only tested
- Each letter can be worked out when it arrives, but for the first one to the tall Miss Ward, for which you have only the portraits. Each story has been hinted at by then too.
- When letters and postcards come aboard, which neighbor a letter is passed to, what brings Mr. Finch to the point, the notes that come of your deliveries, and the final tally.
- All that the page draws and does. The tests play a whole week, and try interrupted drags, reloads, two tabs, a damaged save, full storage, a phone's screen and random clicks. Dragging is tested with a mouse, and not with a finger.

No claim reads English. That the words of an address, a letter or a note mean the clue, subject or fact that's written beside them was checked only by reading.

## Where the brief was silent
- The letters and people are written by hand, and are the same each week.
- A letter that's bagged for a station that has been passed goes the next day. Nothing can be bagged for a station after its call on Friday, or for someone who has already returned that letter.
- Whoever passes a letter on takes it to the nearest person that it might concern, who may be the wrong one too.
- Postcards are properly addressed, so you read them and don't have to sort them.
- Mr. Finch proposes only if a stranger has answered one of his letters by Thursday night.

## The code
| In site/src | What it has |
|-|-|
| rules/ | The valley, the letters and the week, with their claims. Begin at week.stet |
| words/ | What everybody writes and says |
| game.stet, attention.stet, duties.stet | The saved week, what's selected, and what the clerk can do |
| views/, pictures/ | The page and its drawings, each with its own styles |

The page uses Stet's look, icons, dialogs, tabs, toasts and tooltips, extra/data_table for the directory, and extra/sortable/dragging to carry a letter. It leaves out these parts:
- extra/sortable's lists, since a letter is dropped on a house in a picture, and nothing is put in order.
- extra/zoomable, since a village is a row of buttons that only has to scroll sideways on a phone.
- extra/panes, since the window's picture sets the proportions of the van.
- The combobox and shortcuts, since the directory has its own search, and there are only a few buttons to press.
