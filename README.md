# Sliding a Search Word

This page is for someone who's studying string search. It slides a word along a passage under a plain search, Knuth–Morris–Pratt (KMP) and Boyer–Moore–Horspool, and shows why each jump is safe. You can also use it to check a table or a trace that you've worked out by hand.

It's written in Stet, whose pages are experimental. It has no server, and has been tried only in Chromium.

    stet run --watch       # serves it, with Node 22.15 or later
    stet test              # runs the tests, some of them in Chromium
    stet test --scripts    # also drives the built site, with the scripts in test/
    stet prove             # proves the claims
    stet release           # writes the site to site/dist

## A first lesson

1. Enter the passage `a bandana, a banana` and the word `banana`. The page is in its first chapter, "Build the tables", at "Entry 1 of 7".
2. Click Step six times. Each entry comes with a staircase of the shorter slides that it rules out. KMP's shifts are 1, 1, 2, 3, 4, 5 and 6, and Horspool's are other 6, b 5, a 2 and n 1.
3. Click Step again to reach "Slide the word", at "Step 1 of 22". Horspool's lane says "“d” at 5 isn’t “a”. With “d” over the word’s end, slide 6."
4. Gold dots mark the positions that it skipped. Point at the one over 3, and the lane says "A match at 3 would need “n” at 5, but the search had already read “d” there."
5. Click "See what was read". Each method says "1 match, at 13", and its copy of the passage is shaded by how often it read each character. The plain search made 22 comparisons, KMP 20 and Horspool 10.
6. Click "Slide the word", click the 6 under "other", type 1 and press Enter. Back in "See what was read", Horspool finds the same match, but now makes 17 comparisons.

## Using the page

### Moving through a lesson

Use the buttons, the slider or the keys. Left and Right step, P plays or pauses, S starts over, and E goes to the end. A click or a tap on a chapter's tab scrolls that chapter into sight, and the arrow keys then step through it.

You can point at a skipped position, tap it or tab to it. Playing waits while you do.

Back, Play and Step stay where they are when they're pressed, even if the chapter changes. So a short chapter leaves blank space below the page's foot.

### What matches, and what's counted

- Positions count from 0. A character is what a reader would call one, so an accented letter or an emoji counts once. A soft hyphen, a zero-width space or a direction mark doesn't count at all.
- Each line break, tab or space is one space, so a run of them doesn't match a single one. Spaces in the word count, even at its ends.
- Case matters unless you tick Ignore case, which draws and compares the letters in lower case. It doesn't equate İ with i, or ß with ss.
- Look-alikes don't match. So ’ isn't ', a typed ␣ isn't a space, and a letter with a vowel sign, a joiner or an emoji's style selector after it differs from the bare one.
- A read is a comparison. Building the tables, looking in Horspool's table and the characters that KMP keeps after a jump all cost nothing.
- Every method stops once the word no longer fits, so even KMP may leave the last few characters unread.

### KMP's two tables

All three chapters follow the table that's chosen under "KMP table". Its entries, like Horspool's, are worked out from their definition, and not by the textbook's linear-time method.

- With the prefix function, which is the default, a shift is the shortest slide that agrees with the matched characters.
- With Knuth's, the slide also mustn't bring the letter that just failed under the failed character again. It may clear that character, and then keeps nothing. After a whole match, the two tables agree.

The table's last row is the characters matched, minus the shift. That's "π" for the prefix function, with a dash under 0, and "next" for Knuth's, where it can be −1. Each number appears when its entry is built.

### Trying your own shifts

In "Slide the word", you can change any of Horspool's shifts. Click one, tap it or tab to it, and what you type replaces its number. Enter takes the new number, and Escape or leaving the cell keeps the old one. The cell keeps the focus after Enter or Escape. While you're in it, the shortcuts are off and playing goes on.

The *book's* shift is the one that the page worked out, and "Build the tables" always shows that. A longer one is refused even if it would miss nothing in this passage, since it would miss a match in another. Every refusal says why.

Horspool's lane and all its results follow your shifts. A changed entry says "yours", and shows the book's shift too. While any entry is changed, the lane's "Book's shifts" button puts them all back.

### Reading the results

Click a heading to sort the scoreboard. In the shading, a green wedge marks where each match begins, since overlapping ones share an underline. A list of matches gives the first 20, says how many more there are, and opens to show them. Click a character, or reach it with Left and Right, to find the step that settled its position.

Each method's attempts come last. A row gives a position where the word stood, the comparisons made there, the result, the table's entry and its shift. "Failed at" names a position in the passage, and the last row has a shift too.

Choosing a row goes to its first comparison, paused, with its lane in sight. Each list scrolls by itself and is one stop for Tab. In it, the arrows, Page Up, Page Down, Ctrl+Home and Ctrl+End move, and Enter chooses.

Copy attempts copies the five headings and every row, with tabs between cells, a line break after each line and no commas in numbers. The page says whether the browser allowed it.

### What starts over, and what's kept

| When you | The lesson pauses at | Your shifts |
|-|-|-|
| click Start over, edit the passage or choose a KMP table | entry 1 | stay |
| change the word or Ignore case | entry 1 | go |
| pick another passage, or the example that's already picked | entry 1 | go |
| change a shift | step 1 | stay |
| click Book's shifts, or the "Your passage" that's already picked | step 1 | go |
| reload | entry 1 | go |

Nothing happens if you enter the shift that's already there, click the chapter that's already open, or pick the same "Your passage" with no shift changed. Replay plays from step 1 and keeps your shifts. Only a reload puts the speed back to Normal.

Picking an example sets your own passage aside, with its word, under a "Your passage" button. Each edited version that's set aside gets a button of its own. A word that you tried on an example's passage isn't kept.

The tab keeps the form and those passages through a reload, and forgets them when it's closed. The KMP table stays as you chose it whatever you type or pick, and a tab that was saved before there was a choice gets the default.

After the browser's Back or Forward, the page is just as you left it, or else just as a reload would show it. It's the second if the browser didn't keep the page, or if another visit in that tab has changed the form or set a passage aside. Only a passage that couldn't be saved stays on a kept page either way, since it has no other copy.

### Limits

- A word can have up to 24 characters, and can't be longer than the passage.
- Only the first 3,000 characters of a passage are searched, and the page says so.
- A passage of millions of characters may not outlast a reload, and the page then says that it couldn't save.
- An entry is copied just as it's labeled, so a spreadsheet may misread Horspool's `"` or `=`.
- Where a tape's tiles are too narrow for their position numbers, only every fifth has one.
- In a window that's 360 pixels wide, Next skip may move to another line as the counts grow. At 320, the page scrolls sideways.

## What's proved

Each search is run once and recorded, and the page replays that record. These rules are proved of the record, and of what's worked out from it, by the claims in site/src/rules. They hold for every word that isn't empty, either KMP table, and any shifts of yours that the page takes. "The passage" means the part that's searched.

- **Matches.** All three methods report exactly the places where the word occurs, overlapping ones included, and have compared every character of a match by the time that they report it. A lane counts a match from the step that completes it. The characters to underline are exactly those inside a match, and a wedge belongs exactly where one begins.
- **Tables.** Each of the book's entries has the shift that the textbook defines, and KMP uses the table that it's given. Wherever an entry applies, every shorter slide is ruled out by the character that its staircase marks.
- **Jumps.** No jump passes over a real match. The word moves only by the shift in an entry of its table that applies to the passage there. A lane's jumps are exactly those that its steps so far have made, each with its entry's shift.
- **Skips.** The skipped positions are exactly those where the word fits and never stood. Each blames a character that had been read before the jump, and that differs from the one that the word would need. For a slide or a skip, KMP blames the leftmost such character, so a matched one comes before the one that failed. A position is settled at the step that moves the word off it or over it, and the next skip is the first step to come that jumps over one.
- **Comparisons.** Each is the one that the textbook makes next. Horspool goes from the right and the others from the left, each gives up a position at its first mismatch, and KMP resumes after what it kept. A letter is marked as different exactly if the comparison failed on it. KMP makes at most twice as many as the passage has characters.
- **Counts.** Stepping goes through every entry and every comparison, one at a time, and a step back undoes a step. A method's count is the number of its steps so far. A character's reads are the comparisons made on it, and they add up to that count at the end. The scoreboard's numbers of comparisons, tried and skipped positions and unread characters are exact.
- **Attempts.** There's one for each position where the word stood, in order, and each position is the one before plus its shift. An attempt counts just the comparisons made there, records which step was the first, and takes its result, entry and shift from the last. Their comparisons add up to the search's, and those that matched are the matches.
- **Your shifts.** What you type is taken exactly if it's a whole number from 1 to the book's shift. It changes just that entry, the book's own number takes yours away, and a refusal changes nothing. Horspool uses your shifts where you gave them, and everything else uses the book's. Exactly while one of yours differs, the scoreboard also gets the count that Horspool makes without them.
- **Any input.** Every word that's within the limits gets a lesson, which is marked as cut short exactly if some of what you pasted isn't searched.
- **Your passages.** Setting one aside keeps it with its word, and keeps the text of all the earlier ones.

The proofs have three gaps.

- They begin once what's typed has been split into characters, and stop before anything is worded or drawn.
- They take it for granted that your shifts, the step and the position that you point at belong to the current word and passage. The shifts are checked as each search starts. If one doesn't fit, the page says "Something went wrong" and doesn't run that search.
- Running a search is proved to end, and it and settling a position are proved not to panic. The other rules hold unless the code panics or never finishes.

## What's only tested

- The page shows the proved values, and its sentences tell them truly. The tests work out what it ought to show from separate textbook searches.
- What's typed is split into characters, case is ignored and the lengths are limited as described above.
- A table's entries are in the textbook's order. The row for π or next is right, and so is the failed character's tile in Knuth's staircase.
- The right letters are marked as the same or as kept, each count of reads gets the right shade, and the chart has the right points.
- Every shift that's longer than the book's would miss a match in some passage, and each refusal gives the right reason.
- Each control, key and tap does what's described above, and a tap on a chapter's tab opens it even on a slow phone. A browser's refusal to copy is tested only with a fake.
- Things start over, are set aside and are kept as described above, with their words. That includes the browser's Back and Forward.
- The drawings line up, explaining a skip moves no tape, Back, Play and Step stay still, and a phone's position numbers are readable and apart.
- In a passage that's taller than the window, a mouse can get to See that step, and whatever the keyboard goes to is in sight.
- In a high-contrast theme, as Chromium emulates it, the shades, dots, marks and methods keep their own colors on the theme's background. What the ordinary colors tell apart still differs, and text has a contrast of 4.5 to 1, except on a disabled button.

No test covers the look-alikes, a passage of millions of characters, or the limits of a narrow window. Nor does one judge the ordinary colors, so look at the page after changing a style sheet.

## The code

[AGENTS.md](AGENTS.md) says where things are. The page uses Stet's look, icons, tabs, tooltips and shortcuts, a floating panel for a refused shift, extra/data_table for the scoreboard, and its grid for the attempts. It leaves four of Stet's parts out where they might seem to fit.

- The skip tables don't use extra/data_table, since they're strips in a fixed order that have to fit beside a lane. Its editor also keeps an edit on Tab, where leaving a shift has to drop it.
- Copy attempts doesn't use extra/data_table/clipboard_text, which would put a ' before an entry such as `=`.
- A skipped position has no tooltip, since one would cover the letters that it's about.
- The tapes don't use extra/zoomable, since they follow the word along one axis and draw only the part that's near the view.
