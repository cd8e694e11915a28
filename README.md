# Sliding a Search Word

A page for someone who's studying string search. It slides a word along a passage under a plain search, Knuth–Morris–Pratt (KMP) and Boyer–Moore–Horspool, and shows why each jump is safe.

Paste a passage and a word, or pick an example. Then press Play, or step with the buttons or the arrow keys.

1. **Build the tables.** Each entry comes with a staircase of the shorter slides that it rules out.
2. **Slide the word.** Each method makes one comparison at each step. Point at a gold dot, tap it or tab to it, to see the character that ruled that position out.
3. **See what was read.** The passage is shaded by how often each character was read, above a table and a chart of the work. Click a character to find the step that settled its position.

It's written in Stet, whose pages are experimental, and it has been tried only in Chromium. It has no server.

    stet run --watch    # serves it, with Node 22.15 or later
    stet test           # runs the tests, a few of them in Chromium
    stet prove          # proves the claims
    stet release        # writes the site to site/dist

## An open question

Two tables go by KMP's name, and the brief doesn't choose. This page has the one from the prefix function, which depends only on how much matched. Knuth's stronger table also uses the mismatch, and sometimes jumps further.

## The rules, and what's proved

Each search is run once and recorded, and the page replays that record. These are proved of the record, for every passage and every word that isn't empty.

| Rule | In site/src/rules |
|-|-|
| All three methods report the same matches, which are exactly the places where the word occurs, overlapping ones included. | lesson.stet, search.stet |
| No jump passes over a real match. | search.stet |
| The word only moves by the shift in an entry of that method's table, and only by an entry that applies to the passage there. | search.stet, steps.stet |
| Every slide that's shorter than an entry's shift is ruled out by a character, wherever that entry applies. That the shift is as long as the textbook's is only tested. | tables.stet, steps.stet |
| The character that's blamed for a skip differs from the one that the word would need, and the search had already read it. | verdicts.stet |
| A method's count goes up by one at each step, which shows its next comparison, until it has none left. | replay.stet |
| Each character's count of reads is the number of comparisons made on it, and those counts add up to the number of steps. | reads.stet |
| A search always ends without a panic, and KMP makes at most twice as many comparisons as the passage has characters. | search.stet |

## What's only tested

- That the tables and the order of the comparisons are the textbook's. They're compared with separate textbook versions, on generated words and passages.
- Everything that's drawn or said, including that the table on screen is the one in the record. Page tests read back the tables, counts, sentences, shading and chart, and measure that the drawings line up.
- The colors of the letters, the matches found so far, and the totals of positions tried and skipped.
- Splitting what's typed into characters, the limits, the order of the steps, and the controls.

## Other things that you may notice

- Positions count from 0. A character is what a reader would call one, so an accented letter or an emoji counts once. Each line break or tab is a space, and spaces in the word count, even at its ends.
- Case matters unless you tick Ignore case. The letters are then drawn in the lower case in which they're compared.
- A word can have up to 24 characters, and can't be longer than the passage. Only the first 3,000 characters of a passage are searched, and the page says so.
- An entry is worked out from its definition, as its staircase shows, and not by the textbook's linear-time method. Building the tables doesn't count toward the comparisons.
- A read is a comparison. Horspool's look in its table is free, since it has already compared that character.
- Every method stops once the word no longer fits, so even KMP may leave the last few characters unread.
- Playing waits while you point at a skip. Changing the passage or the word starts the lesson over. A reload keeps both, and starts over too.

## The code

In site/src, rules/ has the searches and their claims, words/ has the sentences, and views/ draws them. The shared state is in setup.stet and player.stet.

The page uses Stet's look, icons, tabs, tooltips and shortcuts, and extra/data_table for the scoreboard. It leaves these:

- extra/data_table for the skip tables, which are strips of cells in a fixed order that have to fit beside a lane.
- Tooltips for a skipped position, since one would cover the letters that it's about.
- extra/zoomable for the tapes, which follow the word along one axis and draw only the part that's near the view.
