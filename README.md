# Sliding a Search Word

A page for someone who's studying string search. It slides a word along a passage under a plain search, Knuth–Morris–Pratt (KMP) and Boyer–Moore–Horspool, and shows why each jump is safe.

Paste a passage and a word, or pick an example. Then press Play, or step with the buttons or the arrow keys.

1. **Build the tables.** Each entry comes with a staircase of the shorter slides that it rules out.
2. **Slide the word.** Each method makes one comparison at each step. Point at a gold dot, tap it or tab to it, to see the character that ruled that position out. Type over a shift in Horspool's table to try your own.
3. **See what was read.** Under a table and a chart of the work, the passage is shaded by how often each character was read. Click a character to find the step that settled its position. Each method's attempts come last.

It's written in Stet, whose pages are experimental, and it has been tried only in Chromium. It has no server.

    stet run --watch       # serves it, with Node 22.15 or later
    stet test              # runs the tests, a few of them in Chromium
    stet test --scripts    # also drives the built site, with the scripts in test/
    stet prove             # proves the claims
    stet release           # writes the site to site/dist

## Checking homework

**KMP has two tables,** and all three chapters follow the one that's chosen under "KMP table".

- With the prefix function, which is the default, a shift is the shortest slide that agrees with the matched characters.
- With Knuth's, the slide also mustn't bring the letter that just failed under the failed character again. It may clear that character, and then keeps nothing. After a whole match, the two tables agree.
- A slide or a skipped position blames the leftmost matched character that rules it out, and otherwise the failed character.
- The table's last row is the book's: characters matched, minus shift. That's "π" for the prefix function, with a dash under 0, and "next" for Knuth's, where it can be −1. Each number appears when its entry is built.
- Changing the choice starts the lesson over. It stays through typing, picking another passage and a reload. A tab that was saved before there was a choice gets the default.

**Attempts,** in the last chapter, has a row for each position where a method's word stood, in order.

- A row gives the position, the comparisons made there, the result, the table's entry and its shift. Characters that KMP kept aren't comparisons, "failed at" names a position in the passage, and the last row has a shift too.
- Choosing a row goes to that attempt's first comparison, paused, with its lane in sight. Each list scrolls by itself and is one stop for Tab. In it, the arrows, Page Up, Page Down, Ctrl+Home and Ctrl+End move, and Enter chooses.
- Copy attempts copies the five headings and every row, with tabs between cells, a line break after each line and no commas in numbers. The page says whether the browser allowed it. An entry is copied just as it's labeled, so a spreadsheet may misread Horspool's `"` or `=`.

## Trying your own shift

In "Slide the word", each shift in Horspool's table is a field. Click it, tap it or tab to it, and what you type replaces its number. Enter takes the number, and Escape or leaving the cell keeps the old one. Typing there sets off no shortcut.

- **A shift is a whole number from 1 to the book's.** Anything else is refused with a sentence that says why, and everything stays as it was.
- **One that's longer than the book's is refused** because no jump may pass over a match. That holds even if it would miss nothing in this passage: it would in another, and a changed shift stays while the passage is edited.
- Once a shift has changed, Horspool's search is run again, and the lesson goes to step 1, paused. Its lane, skips, scoreboard row, chart, shading, attempts and copy all follow. Entering the number that's already there changes nothing, not even the step.
- The cell keeps the focus after Enter or Escape, so leave it to use the shortcuts. Playing goes on while you type.
- Any number of entries can be changed. The plain search and KMP are left alone, and "Build the tables" still works out the book's shifts.
- A changed entry says "yours", and shows the book's shift too. Typing the book's number removes the mark.
- While any entry is changed, the lane has a button, "Book's shifts", which puts them all back and goes to step 1, paused. The scoreboard says that Horspool used your shifts, and how many comparisons it makes with the book's.
- Changed shifts stay while the passage is edited, when the KMP table is switched, and through Start over. Changing the word or Ignore case, picking an example or "Your passage" (even the one that's already picked), or reloading puts the book's back.

## The rules, and what's proved

Each search is run once and recorded, and the page replays that record. The rules below are proved of that record, and of what's worked out from it. They hold for every word that isn't empty, either KMP table, and any shifts of your own from 1 to the book's. "The passage" means the part that's searched, which is its first 3,000 characters.

| Rule | In site/src/rules |
|-|-|
| **Matches.** All three methods report the same ones, which are exactly the places where the word occurs, overlapping ones included. | lesson.stet, search.stet |
| Every character of a match has been compared by the time that it's reported. | search.stet |
| A lane counts a match from the step that completes it, and has them all by its last step. The characters to underline are exactly those inside a match, and a wedge belongs exactly where one begins. | replay.stet |
| **Jumps.** None passes over a real match. | search.stet |
| The word only moves by the shift in an entry of that method's table, and only by an entry that applies to the passage there. | search.stet, steps.stet |
| Each entry of the book's tables has the shift that the textbook defines. Wherever an entry applies, every shorter slide is ruled out by the character that its staircase marks. | tables.stet, steps.stet, staircase.stet |
| KMP uses the table that it's given, the prefix function or Knuth's. A slide that's too short, or a position that KMP skipped, blames the leftmost character that rules it out. | lesson.stet, tables.stet, replay.stet |
| A lane's jumps are exactly those that its steps so far have made, each with its entry's shift. | replay.stet |
| **Skips.** The skipped positions are exactly those where the word fits and never stood. Each has a character to blame, which differs from the one that the word would need, and which the search had read before it jumped. | verdicts.stet, replay.stet |
| A position becomes tried, matched or skipped at the step that moves the word off it or over it. The next skip is the first step to come that jumps over a position. | verdicts.stet, replay.stet |
| **Counts.** Each step shows a method's next comparison and adds one to its count, until it has none left. A letter is marked as different exactly if that comparison failed on it. The scoreboard's count is the number of all those steps. | replay.stet, summary.stet |
| Each comparison is the one that the textbook makes next: Horspool goes from the right and the others from the left, each gives up a position at its first mismatch, and KMP resumes after what it kept. | search.stet, steps.stet |
| Stepping goes through every entry and every comparison of every method, one at a time. A step back undoes a step. | lesson.stet |
| The scoreboard's totals are the numbers of positions where the word stood, of positions that were skipped, and of characters that were never compared. | summary.stet |
| Each character's count of reads is the number of comparisons made on it, and those counts add up to the number of steps. | reads.stet |
| **Attempts.** There's one for each position where the word stood, and no others. Their comparisons add up to the search's count, each position is the one before plus its shift, and those that matched are the matches. | attempts.stet |
| An attempt counts just the comparisons made at its position, and records which step was the first. Its result, entry and shift come from the last of them. | attempts.stet |
| **Your shifts.** What's typed is taken exactly if it's a whole number from 1 to the book's shift. It changes just that entry. Typing the book's number takes yours away, and a refusal changes nothing. | shifts.stet |
| Horspool's table has your shift wherever you gave one, and the book's elsewhere. The other two methods always use the book's. | search.stet, lesson.stet |
| The scoreboard gets a count for the book's shifts exactly while one of yours differs. It's what the same search makes without yours. | summary.stet, search.stet |
| **Any input.** Every word that's within the limit and fits the passage gets a lesson. The lesson is marked as cut short exactly if some of what you pasted isn't searched. | lesson.stet |
| A search always ends without a panic, and KMP makes at most twice as many comparisons as the passage has characters. | search.stet |
| **Your passage.** Setting one aside keeps it with its word, and keeps the text of all the earlier ones. That those keep their words, that the buttons set a passage aside, and that it's saved, are only tested. | queries.stet |

These rules share three gaps.

- The proofs begin once what's typed has been split into characters, and stop before anything is worded or drawn.
- They take it for granted that your shifts, the current step and the position that you point at belong to the current word and passage. Resetting them is only tested, both when the form changes and after the browser's Back or Forward.
- Only running a search, and working out what became of a position, are proved not to panic. The other rules hold unless the code panics or never finishes.

## What's only tested

- That the page shows those values. The tests have separate textbook searches (rules/textbook.tests), and work out from them what the page ought to show (model.tests). The first three of these are done with each KMP table.
  - The lanes' tables, counts, arcs, dots, marks and sentences are read back at every step of six short lessons. They're also read in the middle and at the end of each search, on every example and on a passage of over 1,300 characters with a word of 24.
  - On those examples and that passage, so are the match positions, shading, scoreboard and chart. The sentence for each of their comparisons and positions is compared too, without a page, and so are the cells of each attempt.
  - Two long words' tables are read back entry by entry, with their staircases and explanations.
  - One short lesson's attempts are all read back and chosen. In the longest lists, the last row is read, copied and chosen.
  - Chromium measures that the drawings line up, even at the longest shift, that explaining a skip moves no tape, and that a phone's position numbers are large enough and apart.
  - In three sizes of window, with a passage that's taller than each, Chromium checks that a mouse can get to See that step, and that a character, lane, skip or attempt is in sight once the keyboard goes to it.
- That Back, Play and Step stay still. Chromium tries each press that changes the chapter, in seven windows, each scrolled three ways.
- That a tap on a chapter's tab opens it, however long it's held, and on a slow processor (test/taps.mjs).
- That the browser's Back and Forward never mix two visits. test/history.mjs compares the page with a reload's, after a later visit has changed each thing that's saved.
- A light and a dark high-contrast theme, as Chromium emulates them. test/forced_colors.mjs reads shades, wedges, dots and marks from pictures. In ten scenes, test/contrast.mjs checks that elements of a kind which the ordinary colors tell apart still differ, and that text has a contrast of 4.5 to 1, except on a disabled button.
- The points on the chart, and which shade a count of reads gets.
- That a table's entries are in the textbook's order.
- The row for π or next, and the failed character's tile at the top of Knuth's staircase.
- That the choice of table reaches the lesson, and is kept.
- Typing in a shift's cell, its mark, which reason a refusal gives, Book's shifts, going to step 1, and when changed shifts stay or go. Horspool's lane is read back with changed shifts at each of its steps in two short lessons, and at three in a long one.
- That each shift longer than the book's would miss a match in some passage.
- What Copy attempts copies. A browser's refusal is only tested with a fake, by way of copier.stet.
- Which letters are marked as the same or as kept.
- Splitting what's typed into characters, ignoring case, the limits, and that each control makes the move that it names.

Each search checks, as it starts, that its shifts are from 1 to the book's for its word. If one isn't, the page says "Something went wrong" and doesn't run that search.

No test judges the ordinary colors: the page tests read each element's class, so look at the page after changing a style sheet.

## Other things that you may notice

- Positions count from 0. A character is what a reader would call one, so an accented letter or an emoji counts once, and a soft hyphen, a zero-width space or a direction mark doesn't count at all. Each line break, tab or space is one space, so a run of them doesn't match a single one. Spaces in the word count, even at its ends.
- Case matters unless you tick Ignore case. The letters are then drawn in the lower case in which they're compared.
- Look-alikes don't match: ’ isn't ', a typed ␣ isn't a space, and a letter with a vowel sign, a joiner or an emoji's style selector after it differs from the bare one. Ignore case doesn't equate İ with i, or ß with ss.
- A word can have up to 24 characters, and can't be longer than the passage. Only the first 3,000 characters of a passage are searched, and the page says so.
- An entry is worked out from its definition, as its staircase shows, and not by the textbook's linear-time method. Building the tables doesn't count toward the comparisons.
- A read is a comparison. Horspool's look in its table is free, since it has already compared that character.
- Every method stops once the word no longer fits, so even KMP may leave the last few characters unread.
- In the shading, a green wedge marks where each match begins, since overlapping ones share an underline. A list of matches gives the first 20, says how many more there are, and opens to show them.
- In a high-contrast theme, the shades, dots, marks and methods keep their own colors, on the theme's background.
- Where a tape's tiles are too narrow for their position numbers, only every fifth has one.
- Back, Play and Step stay where they are when they're pressed, even if the chapter changes. So the page can always scroll until their bar is at the top, and a short chapter leaves blank space below the page's foot.
- A click or a tap on a chapter's tab scrolls that chapter into sight, and the arrow keys then step through it.
- Playing waits while you point at a skip. Changing the passage or the word starts the lesson over. A reload keeps both, and starts over too.
- After the browser's Back or Forward, the page is just as you left it, or else just as a reload would show it. It's the second if the browser didn't keep the page, or if another visit in that tab has changed the form or set a passage aside. Only a passage that couldn't be saved stays on a kept page either way, since it has no other copy.
- Picking an example sets your own passage aside, with its word, under a button beside the examples. Each edited version that's set aside gets a button of its own. A word that you tried on an example's passage isn't kept.
- Passages don't outlast the tab. Closing it forgets them, and the choice of table. A passage of millions of characters may not even outlast a reload, and the page then says that it couldn't save.
- In a window that's 360 pixels wide, Next skip may move to another line as the counts grow. At 320, the page scrolls sideways.

## The code

In site/src, rules/ has the searches and their claims, words/ has the sentences, and views/ draws them. The shared state is in setup.stet and player.stet.

The page uses Stet's look, icons, tabs, tooltips and shortcuts, a floating panel for a refused shift, extra/data_table for the scoreboard, and its grid for the attempts. It leaves these:

- extra/data_table for the skip tables, which are strips of cells in a fixed order that have to fit beside a lane. Its grid's editor also keeps an edit on Tab, where leaving a shift has to drop it.
- extra/data_table/clipboard_text for Copy attempts, since it would put a ' before an entry such as `=`.
- Tooltips for a skipped position, since one would cover the letters that it's about.
- extra/zoomable for the tapes, which follow the word along one axis and draw only the part that's near the view.
