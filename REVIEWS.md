# Reviews

Bugs 1 to 3 below have been fixed, and the owner has settled the questions. README.md says what holds today.

## 2027-01-08, of b9dfdce

I built the page and used it in headless Chromium 156, with a mouse, a keyboard and an emulated touch screen. I had no real phone, other browser or screen reader.

I found two bugs, and neither is in the searches.

### Bug 1. The browser's Back button can panic, or bring one word's shifts and step to another

**Input.**

1. Open the page at `/`, with "A spell". In "Slide the word", change "other" from 11 to 9.
2. In the same tab, open the page by another of its addresses, such as `/index.html` or `/?again`. Pick "DNA".
3. Press the browser's Back button.

**The right answer** is a working lesson: either "A spell" as it was left, or "DNA" with the book's shifts. README.md says that changing the word or picking an example puts the book's back, and starts the lesson over.

**What it did.** It panicked, and said "Something went wrong." The whole form was gone, with the passage, the word and the examples. The lanes still showed "abracadabra". Step then changed the step's number and panicked again, and "See what was read" left the lanes on screen. A reload mended it.

With another start in step 1:

- Change "other" to 3. Back shows "DNA" with "other" at 3, marked "yours", though nobody entered that for this word.
- Go to step 101, and pick "Overlaps" in step 2. Back shows "Step 101 of 71".
- Click character 90 in the plain search's shading, and pick "Overlaps" in step 2. Back panics, and the plain search's caption is gone.

It didn't happen when I went by way of another site between the two visits.

### Bug 2. A tap on a chapter's tab sometimes scrolls the page and doesn't open the chapter

**Input.** On a touch screen of 390 by 800 pixels, with the page at its top and on "A spell", tap "Slide the word". Hold the finger down for 60 to 110 ms.

**The right answer** is "Step 1 of 148", every time.

**What it did.** In 1 of 60 taps, and in 7 of 60 with the processor slowed four times, it stayed at "Entry 1 of 12". The page jumped down 559 pixels, and the tap's click landed on the staircase that was now under the finger. With the tabs already at the top of the window, none of 60 taps missed, and nor did any of 60 on Step. A second tap works.

### For the owner to decide

README.md or the last ticket's note names most of these. I saw each one.

- **Should a shift above the book's be allowed?** It's refused, with a reason. So a student whose number is too large, which is the mistake that loses matches, can't watch it happen. SPEC.md rules out such a jump.
- **Should typing in a shift's cell pause the playing?** Press Play at Fastest, click "other" and type 3. When the lesson ends, the cell goes and the 3 with it. Enter then does nothing, and "s" is Start over again.
- **Should a second click in a cell select its number?** Enter 1 for "other", click the cell again and type 2, and it holds 12. A first click selects the number, so that typing replaces it.
- **Should a whole book be kept?** Paste 3.2 million characters, pick an example and reload, and the passage is gone. The page did say that it couldn't save. A million characters were kept.
- **Should look-alikes match?** "don't" isn't found in "don’t", "fine" in "ﬁne", or "❤" in "❤️". Nothing on the page says why.
- **Should a line break always be a space?** DNA is often pasted in lines, and "TACGTA" isn't found in "ACGTAC", a line break and "GTAAAA".
- **Are 3,000 characters enough?** A match across the cut is missed, though the page says that it cut the passage.
- **Should Copy attempts protect `"` and `=`?** They're copied bare, so a spreadsheet may misread them. I had none to try.

### What I tried and found right

- 150 random lessons against my own searches, with either KMP table, words of 1 to 24 characters, and up to four typed shifts each, some of them refused. They included overlaps, emoji, Hebrew, and a word as long as its passage. I compared the scoreboard, its remark, the shading, where matches begin, the copied attempts, the lanes at a random step, and a skip's sentence.
- The figures in the ticket's cases 1 and 6, and its refusals. Signs, spaces and a very long number in a cell, and the shortcuts' keys in the cells, sliders and menus.
- The largest inputs, of up to 71,448 comparisons. A changed shift, a step and the last chapter each took under half a second.
- Combining accents, Greek under Ignore case, soft hyphens, control characters, tabs and line breaks.
- Setting a passage aside, getting it back, and reloading.
- About 2,700 random clicks, keys and resizes, with no panic.

## 2027-01-08, a second look, of 819c600

The code is the same as above, so bugs 1 and 2 are still open. I looked where that review didn't, using the released site in headless Chromium 156. I had no real phone, other browser or screen reader.

I found one more bug, and it isn't in the searches either.

### Bug 3. The page's Back button moves from under the mouse, and the next click picks an example

**Input.** In a window whose inside is 1440 by 900 pixels, with "A spell":

1. Click "Slide the word", and change "other" from 11 to 3.
2. Click "See what was read".
3. Click the page's Back button, beside Play. Without moving the mouse, click again, too slowly for a double click.

**The right answer** is "Step 147 of 148", with "other" still at 3. Back is a button that people press again and again, and README.md keeps a changed shift until the word changes or another passage is picked.

**What it did.** The first click went to step 148, and the page jumped down 66 pixels. That put "Horspool's worst case" under the mouse, and the second click picked it. The page showed "Entry 1 of 8" of another word in another passage. The step and the changed shift were lost, and picking "A spell" again didn't bring them back. That was 5 tries of 5. With a passage of my own, "Your passage" brought back the text and the word, but not the shift.

- It happens between the first two chapters too. At 1366 by 768, open the page, click "Slide the word", and click Back twice. That gives "Horspool's worst case" in place of "Entry 11 of 12".
- I tried three examples in each of 12 desktop windows, from 1024 by 768 to 2560 by 1300. In every window, Back moved for at least one of them, by 25 to 217 pixels. In 7 of the windows a second click picked an example, and in the others it only missed.
- With quick clicks, the second does nothing and the third picks the example.
- On an emulated tablet of 820 by 1180, the second tap opened "Build the tables". Back stayed put on a phone.

### More for the owner to decide

I saw each one.

- **Should the shading show in a high-contrast theme?** With forced colors emulated, it's gone, and the three passages look the same. So are the lanes' dots, the mark on the table's current entry, and what tells the chart's three names apart.
- **Should Next skip stay in one place on a narrow phone?** At 360 pixels, with "A spell", Horspool's button drops to the next line at step 10, so a fifth tap in the same spot misses. It stayed on its line at 375 and wider.
- **Should the page fit 320 pixels?** It's 18 too wide there.
- **Should a run of spaces count as one?** "one two" isn't found where a line ends in "one" and a space, and the next begins with "two".
- **Should a letter be found without its vowel sign?** "क" isn't found in "किताब", nor "كتب" in "كَتَبَ". That follows from README.md's rule for a character.
- **Should editing "Your passage" replace it?** Each edit that's set aside gets a new button. Three edits of one letter made three more, which only their numbers tell apart, and none can be removed.

### What I tried and found right

- "Build the tables" for 80 random words, half with each KMP table, against my own tables. At each of 565 steps I compared both methods' current entries and the staircases' marked letters, KMP's π or next, and the shift in its sentence.
- The chart's 240 lines for those lessons, at every step, against my own searches.
- Hindi, Thai, Tamil, Korean, Japanese, Arabic, Vietnamese, Russian, flags, markup, and a match that ends at character 3,000. I compared the characters and matches with those from JavaScript's own splitting.
- An emulated input method, in the word and in a shift's cell. Undo and redo of a paste.
- Storage that's blocked, damaged or full, and the page on plain HTTP. It kept working, and said so when it couldn't save.
- Quick clicks on Step, Play and Next skip with a mouse, double clicks on attempts, sorting the scoreboard, dragging the slider through all three chapters, and Tab in both directions through the lanes.
- Taps and swipes on skips, shading and attempts. Scrolling through all 2,977 rows of the longest list.
- Dark mode, and a word of 24 in eight window widths from 320 to 1440, where no lane's sentence overflowed.
- 100 seconds of play on the largest input, and 30 trips to its last chapter, with no growth in memory.
