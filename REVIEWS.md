# Reviews

Since fixed: bugs 1, 2, 3 and 6 of the first review, and bug 1 of the second, with the first half of
its bug 8. The rest stand as limits.

## 2027-01-08, at 75e213d

I drove the built page in Chromium, with real keys and the clipboard. I tried some 400 short passages
and suggestions, Quiet at three widths, moving and revising declared lines and marked scenes, Undo,
reloads, two tabs, odd and cut-short files, 600 random edits with backups reopened, and up to 99,000
words. **I found no fault in Quiet, saving or backups, and no panic.** The slowest step took about
4 seconds. Most of the bugs are in reading the prose, which isn't proved.

The cast is Ruth and Ida (she) and Tom (he), and a slash separates paragraphs. "After A and B" means
after `“A,” said Ruth.` / `“B,” said Tom.`, when it's Ruth's turn.

### Bugs, worst first

1. **A suggested tag deletes her narration.**
   - Input: `“C,” said Ruth, looking out at the garden, where the rain had flattened the roses that
     Tom planted in the spring.` Say that you meant Tom, and take the only suggestion.
   - Right: the narration stays. README.md says that a suggestion changes the tag, and only the name
     if it can. Tom isn't spoken to here.
   - Seen: the whole paragraph becomes `“C,” said Tom.` The button shows only that, and not what
     will go. Undo brings it back, until a reload. `“C,” said Ruth, pouring the last of the wine into
     Tom’s glass.` goes the same way, and so does `“C,” the rain coming down harder now on the tin roof.`
2. **A line goes to someone other than the one its tag names.**
   - Input: `Ida screamed when Tom shouted, “Run!”` or `“Yes,” said Ida, just as Tom shouted, “No!”`
     or `Ida cried as Tom whispered, “D.”`
   - Right: the last quotation is Tom's. A tag outranks every guess, and README.md says that it's for
     whoever does the saying, whoever opens its sentence.
   - Seen: it's Ida's, with no flag. For the first, the panel says "The speech tag says so", and if
     you meant Tom it offers `Tom screamed when Tom shouted, “Run!”`
   - The reverse happens too. `It was Ida, not Tom, who said, “C.”` and `Ida said, as Tom had said
     before her, “C.”` are both Tom's.
3. **A quotation that runs over a line break, as verse does, loses its tag and its second half.**
   - Input, after A and B: `“Roses are red,` / `violets are blue,” said Tom.` / `“E.”`
   - Right: both halves are Tom's, or are marked as unclear (rules 1 and 3). E isn't Tom's.
   - Seen: the first half is Ruth's, the second has neither tint nor mark, and E is Tom's. Nothing is
     flagged. With straight marks, `" said Tom.` is tinted as if it were speech.
4. **A title in quotation marks takes a turn, and so swaps the speakers after it.**
   - Input, after A and B: `The radio was playing “Hey Jude.”` / `“D.”`
   - Right: the title takes no turn, as README.md says of a quoted phrase, and D is Ruth's. That's
     what happens with the full stop outside the mark.
   - Seen: “Hey Jude.” is Ruth's and D is Tom's, and "A reader can follow all of it". It's the same
     with `She was reading “Little Women.”`
5. **Someone who's only talked about enters the scene and gets the next line.**
   - Input, after A and B: `“Ida, of course, knew nothing.”` / `“D.”`
   - Right: D is Tom's, and Ida isn't there. README.md says that being talked about doesn't count.
   - Seen: D is Ida's, since "The line before calls Ida by name", and she's listed as there. D is
     also hers after `“I spoke to my aunt, Ida, about it.”` and `“Ida, I think, is asleep.”`
6. **Turn-taking carries on over some plain scene breaks.**
   - Input, after A and B: `**Chapter 2**` / `“D.”` The page opens Markdown files, where that's
     common. The same goes for `\* \* \*`, `★ ★ ★`, `● ● ●`, `♦`, `❖`, `Chapter Two “The Van”`, and
     `Chapter 2` with a non-breaking space.
   - Right: D is unclear, as it is after `* * *` (rule 2). Limits names no break that's missed.
   - Seen: D is Ruth's, with no flag.
7. **A deleted line's declaration turns up on an unrelated line, in another manuscript.**
   - Input: say that a `“Yes.”` is Ida's, select it and press Backspace. Choose "New with the same
     cast", and paste from elsewhere `“Ready?” said Ruth.` / `“Nearly,” said Tom.` / `“Coming?”` /
     `“Yes.”`
   - Right: nothing is declared there. Only a line that's cut and pasted keeps its declaration.
   - Seen: the new “Yes.” is meant for Ida, and is flagged as misread.
8. **Opening a text file gets its wrapping wrong, both ways.**
   - Input: three speeches wrapped at 66 characters, each with its first line indented, and no blank
     line in the file. Right: it's unwrapped, as README.md says. Seen: it isn't, so each quotation
     stops at the end of its first line, as in bug 3.
   - Input: an unwrapped file with blank lines between its paragraphs, and the couplet `It was many
     and many a year ago, in a kingdom by the sea,` / `That a maiden there lived whom you may know.`
     Right: it opens as it is. Seen: the couplet is joined into one line, and the other paragraphs
     lose their indents, with no notice.
9. **`Tom nearly left.` is an exit.** After A and B, follow it by `“C,” said Ruth.` / `“D.”` Tom is
   still there, so D is his. The panel says "Tom has left", and D is unclear.
10. **A suggestion takes the full stop off an abbreviation.** For `“I get in at ten p.m.”`, meant for
    Tom, it should write `p.m.,”`. It writes `“I get in at ten p.m,” said Tom.`, and likewise `U.S,`.

### For the owner to decide

README.md or a claim allows each of these. I saw them all, and each could hurt a novelist.

- **A paste can move a declaration to a new line, and say nothing.** After A and B, `“One.”` is meant
  for Ida. Paste over it all a revision that has `“Brand new.”` / `“One!”` there. Now “Brand new.” is
  meant for Ida, and “One!” for nobody. The first line of a wholly different chapter can inherit too.
- **Cutting or deleting a chapter, and then pasting its revision,** drops its marks and its reworded
  lines' declarations with no notice.
- **Undo is gone after a reload.** Select all, type a letter and reload, and the chapter is lost.
- **These give a wrong tint with no flag:**
  - Tom gets the first reply after `Tom drove off.`, `Tom had died in May.` or `There was no answer.`
  - `The waiter came over. He bowed. “Coffee?”` is Tom's. So is `The waiter came over. “Coffee?” he
    asked. Tom nodded.`
  - After A and B, `Voss came in. “Coffee?”`, `“No!” Mr. Voss spat.` and `Ruth looked up, and Tom
    spat: “No”` are all Ruth's.
  - `said Miss Pell` goes to Mrs. Pell.

## 2027-01-08, at 07ec166

The code is the same as above, so those bugs are still open, and I looked elsewhere. I drove the built
page in Chromium, with some 300 short passages and suggestions. I tried the cast's dialog, casting from
tags, shared surnames, quotations inside quotations, dialect, the present tense, favored words and
losing count. I also tried full storage, deleting in another tab, text encodings, accent keys, 26
characters, an 8,500-word paragraph, and whether the tints line up with the text at 52 widths.
**I found no panic, nothing slow, and no fault in saving, layout or losing count.**

The cast and "after A and B" are as above. None of the wrong tints below is flagged.

### Bugs, worst first

1. **Ctrl+Z in a character's dialog erases writing behind it, and Save makes that final.**
   - Input: type a sentence, or paste a page. Click Tom's pencil, pick a tint, press Ctrl+Z, and Save.
   - Right: the key takes back the tint, or does nothing. She isn't editing the manuscript.
   - Seen: the dialog stays as it was, and the sentence or page is removed behind it. After Save,
     neither Undo nor Redo brings it back.
2. **An action after a question or an exclamation passes for its tag, and the suggestion then changes
   who did it.**
   - Input: `Ruth stood up. “Why?” Tom offered her a chair.` So too with `Tom returned with the tea.`,
     `Tom observed her closely.`, `Tom ordered Scotch.` and `Tom said not a word.`
   - Right: the line is Ruth's, as it is with `Tom continued eating.`, or else it's unclear.
   - Seen: it's Tom's, since "The speech tag says so". If you meant Ruth, the only suggestion writes
     `Ruth stood up. “Why?” Ruth offered her a chair.`
3. **A quoted phrase inside a tag's sentence hides the tag, and the turn wins.**
   - Input, after A and B: `Tom put down “Emma” and said, “C.”` or `Ida ignored the word “please” and
     said, “C.”`
   - Right: C is Tom's, or Ida's (rule 1). The tag is read when Emma has no marks.
   - Seen: both are Ruth's, since "It's Ruth's turn after Tom".
4. **A relative's tag goes to whoever is listed with that surname.**
   - Input: with Ruth Avery and Tom in the cast, `“A,” said her brother Tom Avery.` or `“A,” said her
     brother Sam Avery.`
   - Right: the first is Tom's, as `said Tom Avery` is. The second is a stranger's, and unclear (rule 1).
   - Seen: both are Ruth's, since "The speech tag says so". And with Ruth Avery and Ida Pell listed,
     `said Ruth Pell` is Ruth Avery's, though README.md makes `said Ruth Baker` a stranger's.
5. **A name in a quotation inside a speech calls that person into the scene.**
   - Input, after A and B: `“I told her, ‘Ida, go home.’”` / `“D.”`
   - Right: D is Tom's. Ruth is reporting old words, and being talked about doesn't count.
   - Seen: Ida is listed as there, and D is hers, since "The line before calls Ida by name".
6. **An inch mark ends a speech, which then loses its tag.**
   - Input, after A and B: `“He is 6'2" and thin,” said Tom.` / `“D.”`
   - Right: it's one quotation, and Tom's (rules 1 and 3). D is Ruth's.
   - Seen: `“He is 6'2"` is Ruth's, the rest isn't marked at all, and D is Tom's. With straight marks
     throughout, `" said Tom.` is tinted as Ruth's speech.
7. **An action with a contraction isn't seen.** A novel in the present tense is full of them.
   - Input, after A and B: `Ida’s crying. “C.”` Or, with a narrator in the cast, `I’m shaking. “C.”`
   - Right: C is Ida's, or the narrator's, as it is after `Ida is crying.` or `I am shaking.`
   - Seen: both are Ruth's by turn, and Ida isn't listed as there.
8. **A full stop near a tag is misread, both ways.**
   - Input: `Ruth had no plan B. Ida said, “C.”` Right: Ida's (rule 1). Seen: Ruth's, since "The
     speech tag says so". It's Ruth's too in `Ruth turned into Baker St. Ida stopped. “C.”`
   - Input: `Ida put down $3.50 and said, “C.”` Right: Ida's. Seen: it's unclear, and "50" is offered
     for the cast.
9. **Turns are taken while three are talking, after an exit that isn't one.**
   - Input, after A and B: `“C,” said Ida.` / `“D,” said Ruth.` / `Ida went out of her way to be kind.`
     / `“E,” said Tom.` / `“F.”`
   - Right: F is unclear (rule 2), as it is with `Ida was kind.`
   - Seen: Ida "has left", and F is Ruth's. F is also hers with `Ida went to bed early most nights.`
10. **A stranger's name is cut short, which makes two people one.**
    - Input: `“A,” said old Mr. Voss.` / `“B,” said old Mr. Finch.`
    - Right: there are two strangers, each offered for the cast by his name.
    - Seen: there's one, "old Mr.", and adding him gives him both lines. If you meant Tom for A, the
      suggestion writes `said Tom Voss.` Likewise `said the very tall young man` becomes `said Tom man.`
11. **The first suggestion can cut a speech in the wrong place.** Each is meant for Tom.
    - Input: `“We climbed Mt. Hood in the spring, and it took us three days to come down again
      afterwards.”` Right: the name stays whole. Seen: `“We climbed Mt,” said Tom. “Hood in the
      spring…` It's the same with `Gen. Grant` and `No. 12`.
    - Input: `“He said, ‘Go home. Now.’ And I went, since there was nothing else for me to do there.”`
      Right: the inner marks still pair off. Seen: `“He said, ‘Go home,” said Tom. “Now.’ And I went…`
12. **A suggestion calls someone by a word that isn't their name.** For a bare line that's meant for
    Van Helsing, Nurse Ratched, Monsieur Poirot or Big Jim, it should write the name, as it does for
    Aunt Polly. It writes `said Van`, `said Nurse`, `said Monsieur` and `said Big`, in every suggestion.
13. **Favored words include scraps of words.** Give Tom `“I want 1,000 now and 2,000 by 9 p.m. on
    Friday,”` and `“Then 3,000 by 6 p.m. on Monday,”`. The list should have only words that he says.
    It's "000 ×3", "m ×2" and "p ×2".

### For the owner to decide

- **Changing only the name can spoil the sentence,** and README.md says that it changes only the name
  if it can. `said Ruth to herself` becomes `said Tom to herself`, and `Ruth put down her knitting,
  took off her glasses and said,` becomes `Tom put down her knitting…`
- **Any title that fits either sex finds a listed surname,** much as *Miss Pell* does. With Ruth Avery
  in the cast, `said Dr. Avery`, `said Captain Avery` and `said the Reverend Avery` are all hers.
- **A text file in Windows-1252 with curly quotes, or in UTF-16, is refused** as not being plain text.
  The page does suggest pasting it.
