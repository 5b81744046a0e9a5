# Reviews

## 2027-01-08, at 75e213d

I drove the built page in Chromium, with real keys and the clipboard. I tried some 400 short passages
and suggestions, Quiet at three widths, moving and revising declared lines and marked scenes, Undo,
reloads, two tabs, odd and cut-short files, 600 random edits with backups reopened, and up to 99,000
words. **I found no fault in Quiet, saving or backups, and no panic.** The slowest step took about
4 seconds. Most of the bugs are in reading the prose, which isn't proved.

The cast is Ruth and Ida (she) and Tom (he), and a slash separates paragraphs. "After A and B" means
after `“A,” said Ruth.` / `“B,” said Tom.`, when it's Ruth's turn.

### Bugs, worst first

1. **A suggested tag deletes her narration.**
   - Input: `“C,” said Ruth, looking out at the garden, where the rain had flattened the roses that
     Tom planted in the spring.` Say that you meant Tom, and take the only suggestion.
   - Right: the narration stays. README.md says that a suggestion changes the tag, and only the name
     if it can. Tom isn't spoken to here.
   - Seen: the whole paragraph becomes `“C,” said Tom.` The button shows only that, and not what
     will go. Undo brings it back, until a reload. `“C,” said Ruth, pouring the last of the wine into
     Tom’s glass.` goes the same way, and so does `“C,” the rain coming down harder now on the tin roof.`
2. **A line goes to someone other than the one its tag names.**
   - Input: `Ida screamed when Tom shouted, “Run!”` or `“Yes,” said Ida, just as Tom shouted, “No!”`
     or `Ida cried as Tom whispered, “D.”`
   - Right: the last quotation is Tom's. A tag outranks every guess, and README.md says that it's for
     whoever does the saying, whoever opens its sentence.
   - Seen: it's Ida's, with no flag. For the first, the panel says "The speech tag says so", and if
     you meant Tom it offers `Tom screamed when Tom shouted, “Run!”`
   - The reverse happens too. `It was Ida, not Tom, who said, “C.”` and `Ida said, as Tom had said
     before her, “C.”` are both Tom's.
3. **A quotation that runs over a line break, as verse does, loses its tag and its second half.**
   - Input, after A and B: `“Roses are red,` / `violets are blue,” said Tom.` / `“E.”`
   - Right: both halves are Tom's, or are marked as unclear (rules 1 and 3). E isn't Tom's.
   - Seen: the first half is Ruth's, the second has neither tint nor mark, and E is Tom's. Nothing is
     flagged. With straight marks, `" said Tom.` is tinted as if it were speech.
4. **A title in quotation marks takes a turn, and so swaps the speakers after it.**
   - Input, after A and B: `The radio was playing “Hey Jude.”` / `“D.”`
   - Right: the title takes no turn, as README.md says of a quoted phrase, and D is Ruth's. That's
     what happens with the full stop outside the mark.
   - Seen: “Hey Jude.” is Ruth's and D is Tom's, and "A reader can follow all of it". It's the same
     with `She was reading “Little Women.”`
5. **Someone who's only talked about enters the scene and gets the next line.**
   - Input, after A and B: `“Ida, of course, knew nothing.”` / `“D.”`
   - Right: D is Tom's, and Ida isn't there. README.md says that being talked about doesn't count.
   - Seen: D is Ida's, since "The line before calls Ida by name", and she's listed as there. D is
     also hers after `“I spoke to my aunt, Ida, about it.”` and `“Ida, I think, is asleep.”`
6. **Turn-taking carries on over some plain scene breaks.**
   - Input, after A and B: `**Chapter 2**` / `“D.”` The page opens Markdown files, where that's
     common. The same goes for `\* \* \*`, `★ ★ ★`, `● ● ●`, `♦`, `❖`, `Chapter Two “The Van”`, and
     `Chapter 2` with a non-breaking space.
   - Right: D is unclear, as it is after `* * *` (rule 2). Limits names no break that's missed.
   - Seen: D is Ruth's, with no flag.
7. **A deleted line's declaration turns up on an unrelated line, in another manuscript.**
   - Input: say that a `“Yes.”` is Ida's, select it and press Backspace. Choose "New with the same
     cast", and paste from elsewhere `“Ready?” said Ruth.` / `“Nearly,” said Tom.` / `“Coming?”` /
     `“Yes.”`
   - Right: nothing is declared there. Only a line that's cut and pasted keeps its declaration.
   - Seen: the new “Yes.” is meant for Ida, and is flagged as misread.
8. **Opening a text file gets its wrapping wrong, both ways.**
   - Input: three speeches wrapped at 66 characters, each with its first line indented, and no blank
     line in the file. Right: it's unwrapped, as README.md says. Seen: it isn't, so each quotation
     stops at the end of its first line, as in bug 3.
   - Input: an unwrapped file with blank lines between its paragraphs, and the couplet `It was many
     and many a year ago, in a kingdom by the sea,` / `That a maiden there lived whom you may know.`
     Right: it opens as it is. Seen: the couplet is joined into one line, and the other paragraphs
     lose their indents, with no notice.
9. **`Tom nearly left.` is an exit.** After A and B, follow it by `“C,” said Ruth.` / `“D.”` Tom is
   still there, so D is his. The panel says "Tom has left", and D is unclear.
10. **A suggestion takes the full stop off an abbreviation.** For `“I get in at ten p.m.”`, meant for
    Tom, it should write `p.m.,”`. It writes `“I get in at ten p.m,” said Tom.`, and likewise `U.S,`.

### For the owner to decide

README.md or a claim allows each of these. I saw them all, and each could hurt a novelist.

- **A paste can move a declaration to a new line, and say nothing.** After A and B, `“One.”` is meant
  for Ida. Paste over it all a revision that has `“Brand new.”` / `“One!”` there. Now “Brand new.” is
  meant for Ida, and “One!” for nobody. The first line of a wholly different chapter can inherit too.
- **Cutting or deleting a chapter, and then pasting its revision,** drops its marks and its reworded
  lines' declarations with no notice.
- **Undo is gone after a reload.** Select all, type a letter and reload, and the chapter is lost.
- **These give a wrong tint with no flag:**
  - Tom gets the first reply after `Tom drove off.`, `Tom had died in May.` or `There was no answer.`
  - `The waiter came over. He bowed. “Coffee?”` is Tom's. So is `The waiter came over. “Coffee?” he
    asked. Tom nodded.`
  - After A and B, `Voss came in. “Coffee?”`, `“No!” Mr. Voss spat.` and `Ruth looked up, and Tom
    spat: “No”` are all Ruth's.
  - `said Miss Pell` goes to Mrs. Pell.
