# Reviews

## 9 January 2027, at e0cc564
One bug, in how the Postcards book opens a story. I found none in the rules.

### What I tried
All of it was on the built page, in Chromium.
- About 720 flings of random play in both weeks, with letters held back, taken back and misdelivered, reloads, and every way to start again. After each, I compared the rack, bags, houses, tally and Postcards book with a model of my own, including each kept story's words and postmarks. They always agreed.
- Two tabs: going on to Christmas, starting again, or finding a story and then starting again, while the other tab's question was open. Nothing was lost.
- Double clicks and double taps on the buttons that fling, go on and start again, in windows from 320 to 1440 pixels wide. Enter pressed twice at “Work the week again”, and the browser's Back button.
- Full storage, damaged and edited saves, a save of 20,000 moves, and all 21 letters in the last bag.
- Pencilled notes with emoji, Hebrew, markup and an input method, and odd searches of the directory.
- Reading the letters, postcards, sightings and advice against each other.

### Bug: a story opens at its middle or its end, if the one above it was open
**Input.** At 1280 by 800, open a save on October's first morning with all 24 stories found, as in the ticket's case 5. In the Postcards book, open “My Learned Colleague”, and scroll down through it until the next title, “The Short Miss Ward”, is about halfway down the book. Click that title.

**Right answer.** The story opens at its beginning, with the title that was clicked still in sight, and Mr. Finch's letter under it. The ticket says that a story opens “to show its letter, all of its cards and its closing line”. The book is there so that stories can be read one after another, and each one's point is in its last card.

**What it did.** The book showed just the last card (“…Post it on Friday, or I shall ask her myself.”), then “A courtship, and all your fault.” and the titles that follow. The story's title, its letter and its first two cards were out of sight above, so the reader gets the ending first, and has to scroll back.

At that size, the clicked title went out of sight every time that I read down to the next story, even with only the two stories of the ticket's case 1. How much goes with it depends on how far the book was scrolled. It happens to this week's postcards too, and at 390 by 844 when the title is some 300 pixels up from the bottom of the screen.

### For the owner to decide
1. **A save that can't be read loses every found story, and the player isn't told.** README.md names this. One unknown name is enough: `{"moves":["fling"],"earlier_stories":["cloth","nope"]}` opens on Monday morning with an empty book and no notice, and the next move replaces the save. The page from before Christmas (dd01eda) does the same to a good save that has gone on to Christmas, so rolling back would cost players their stories. The old text stays under “progress.unread”, but nothing on the page brings it back.
2. **At October's ending, “Start the week again”, beside the title, says less than “Work the week again”.** README.md names this too. They do the same thing, but its question says only “This week's sorting and postcards will be lost. Your pencilled notes are kept.” It doesn't warn that the Christmas goes too, and a player could take it that the stories will be lost.
3. **“My Aunt Miss Ward” fits two people, for a player who thinks it through.** Miss Edith has the nephew in Leeds, and the guard has said by then that she's the tall Miss Ward's sister. So Miss Constance is his aunt too. But she returns the letter, and the notes say “Is not “My Aunt Miss Ward”.” The proof reads the recorded clues, in which only Edith has family in Leeds.
4. **The directory doesn't find five people by the names on their houses.** “Miss E. Ward”, “Miss C. Ward”, “Miss D. Ward”, “Mr. J. Thrupp” and “Mr. S. Thrupp” each find nobody, though “Rev. Gale” and “Mr. Thrupp” work.
