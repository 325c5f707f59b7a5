# Reviews

## 9 January 2027, at e0cc564
One bug, in how the Postcards book opens a story. I found none in the rules.

### What I tried
All of it was on the built page, in Chromium.
- About 720 flings of random play in both weeks, with letters held back, taken back and misdelivered, reloads, and every way to start again. After each, I compared the rack, bags, houses, tally and Postcards book with a model of my own, including each kept story's words and postmarks. They always agreed.
- Two tabs: going on to Christmas, starting again, or finding a story and then starting again, while the other tab's question was open. Nothing was lost.
- Double clicks and double taps on the buttons that fling, go on and start again, in windows from 320 to 1440 pixels wide. Enter pressed twice at “Work the week again”, and the browser's Back button.
- Full storage, damaged and edited saves, a save of 20,000 moves, and all 21 letters in the last bag.
- Pencilled notes with emoji, Hebrew, markup and an input method, and odd searches of the directory.
- Reading the letters, postcards, sightings and advice against each other.

### Bug: a story opens at its middle or its end, if the one above it was open
**Input.** At 1280 by 800, open a save on October's first morning with all 24 stories found, as in the ticket's case 5. In the Postcards book, open “My Learned Colleague”, and scroll down through it until the next title, “The Short Miss Ward”, is about halfway down the book. Click that title.

**Right answer.** The story opens at its beginning, with the title that was clicked still in sight, and Mr. Finch's letter under it. The ticket says that a story opens “to show its letter, all of its cards and its closing line”. The book is there so that stories can be read one after another, and each one's point is in its last card.

**What it did.** The book showed just the last card (“…Post it on Friday, or I shall ask her myself.”), then “A courtship, and all your fault.” and the titles that follow. The story's title, its letter and its first two cards were out of sight above, so the reader gets the ending first, and has to scroll back.

At that size, the clicked title went out of sight every time that I read down to the next story, even with only the two stories of the ticket's case 1. How much goes with it depends on how far the book was scrolled. It happens to this week's postcards too, and at 390 by 844 when the title is some 300 pixels up from the bottom of the screen.

### For the owner to decide
1. **A save that can't be read loses every found story, and the player isn't told.** README.md names this. One unknown name is enough: `{"moves":["fling"],"earlier_stories":["cloth","nope"]}` opens on Monday morning with an empty book and no notice, and the next move replaces the save. The page from before Christmas (dd01eda) does the same to a good save that has gone on to Christmas, so rolling back would cost players their stories. The old text stays under “progress.unread”, but nothing on the page brings it back.
2. **At October's ending, “Start the week again”, beside the title, says less than “Work the week again”.** README.md names this too. They do the same thing, but its question says only “This week's sorting and postcards will be lost. Your pencilled notes are kept.” It doesn't warn that the Christmas goes too, and a player could take it that the stories will be lost.
3. **“My Aunt Miss Ward” fits two people, for a player who thinks it through.** Miss Edith has the nephew in Leeds, and the guard has said by then that she's the tall Miss Ward's sister. So Miss Constance is his aunt too. But she returns the letter, and the notes say “Is not “My Aunt Miss Ward”.” The proof reads the recorded clues, in which only Edith has family in Leeds.
4. **The directory doesn't find five people by the names on their houses.** “Miss E. Ward”, “Miss C. Ward”, “Miss D. Ward”, “Mr. J. Thrupp” and “Mr. S. Thrupp” each find nobody, though “Rev. Gale” and “Mr. Thrupp” work.

## 9 January 2027, a second look, at 50c1aaa
Two small bugs, both in how the page is shown. Neither loses anything, and I found none in the rules. The program hasn't changed since the review above, so its bug and its four questions still stand.

### What I tried
I looked where that review didn't, on the built page in Chromium. Touch and high contrast were emulated.
- A whole October by touch on a phone, and phones on their sides. Carrying a letter by finger, to the window's edge and with a second finger down.
- Bagging, taking back, flinging and the dialogs by keyboard alone, and what a screen reader is given.
- High contrast in light and dark, the browser's larger font sizes, windows from 568 by 260 to 2560 by 1300, and a browser that blocks storage.
- Clicking each name in the Notes book, sorting the directory, and doubled clicks or taps on a name, a bag's label and “Bag it”.
- Editing the middle of a pencilled note, and pencilling in two tabs by turns.
- All nine endings and their pictures, and reading the endings against the cards of letters that came back.

### Bug 1: clicking a name in the Notes book turns it to another village's notes
**Input.** At 1280 by 800, deliver everything as addressed until Wednesday morning in October. Open Notes, scroll to the end, where Wendmouth is, and click “Miss Constance Ward”.

**Right answer.** Her card comes to the desk, and the book still shows her and her neighbours. The guard tells the player to look through the notes for who would like a letter better, and a name is clicked to compare that person with the rest.

**What it did.** Her card came, but the book now showed Cold Ambry, from Rev. Gale to Miss Tapp, with nobody from Wendmouth in sight. Her entry was more than 500 pixels above the top of the book. That morning, 10 of the 12 names outside the village in the window went out of sight when clicked. It happens at Christmas too, where Capt. Fell's name jumped 1,800 pixels.

### Bug 2: in dark high contrast, the postmark can't be read
**Input.** Turn on forced colours with a dark scheme, which is what Windows's dark contrast themes give a page. Go to Tuesday morning in October, when “Mother, Nether Sallow” is on the desk.

**Right answer.** “PORTSMOUTH” can be read, as the address can. SPEC.md has the player consult postmarks, and the guard is saying “Look at the postmark”. Six addresses have a clue that depends on one.

**What it did.** The envelope turned black and its address white, but the postmark stayed nearly black, at a contrast of about 1.3 to 1. The town is printed nowhere else on the envelope. It can be read in light high contrast.

### For the owner to decide
1. **On a phone, the guard's new advice is always out of sight.** At 390 by 844, each of October's 14 pouches that lead to another station closed with the guard above the top of the screen, and nothing to say that he had spoken. It's the same at 1024 by 700. Until the ending, only he says that Mr. Finch needs a push by Thursday, so a player who doesn't scroll up can miss the proposal.
2. **A browser that can't save doesn't say so.** With site data blocked, I sent the first letter to Mrs. Loam, and “A Room That Does Not Tick” went into the book with no notice. A reload brought back the instructions and Monday morning. A player could work both weeks before finding out.
3. **One ending can contradict Mr. Finch's own card.** Leave the proposal in the van in October. At Christmas send it to Mr. Finch, and keep it when it comes back. He writes “Do you mean that she has never had it?”, yet the ending says “He takes her silence for an answer”.
4. **Larger fonts push the buttons beside the title off the window.** At 1280 by 800 with a default font of 20 pixels, “Go back to a fresh October” is cut in half. At 24 pixels it's out of sight, and so is most of “Start the week again” or “Start Christmas again”. Scrolling sideways reaches them.
