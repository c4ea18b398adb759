# Reviews

## 2027-01-08, of 6599636

I used the built page in Chromium, with real keys and clicks. I tried *Change dates* (half-cleared
dates, 30 February, a two-digit year, a double click, Ctrl+Z in the form, 390 px), odd spaces and
marks in the box, pasted lines, two tabs changing or deleting a poem under an open form, a full
storage, a notebook cut short, and 314 words on the rails and in a PDF. The 314 digits are those of
pi. I found two bugs, and no proved rule that fails.

### Bug 1: rubbing out a refused word can place part of it, and then take words out of the poem

**Input.** On the opening poem, "How I wish", paste `also could calculate pi. ` into the word field.
"also" is refused, and the line waits. Put the caret after "also", and press Backspace four times,
meaning to type "I" in its place.

**Right answer.** The poem is still "How I wish", and "could calculate pi." waits in the field.
README.md says that a pasted line waits at a refused word, even if you rub that out, "until you type
or choose a replacement, or press Enter". None of those was done.

**What it did.** The third Backspace placed "a" and the rest of the line, and emptied the field. The
fourth took out "pi" and its full stop. That left "How I wish a could calculate", with a cross.

It happens when what's left of the word, part way through, is a listed word that fits:

- With Delete from the front, the same line gives "How I wish, O, could calculate pi!"
- In a new poem, paste `How I wished I could calculate pi. ` and rub out "wished" with six
  Backspaces. That saves "How I wish", and "I could calculate pi." is in neither the poem nor the
  field. There's no notice and no cross. Undo can bring it back until a reload.

### Bug 2: *Surprise me* freezes the page for minutes on a long sentence with many gaps

**Input.** On pi, use a text of 313 gaps (`_ `) and then `sky`. Click the first gap, and then
*Surprise me*.

**Right answer.** The sentence is finished within a few seconds. Pointing at a word in the tray shows
a whole ending for that same sentence in 0.2 s.

**What it did.** The page didn't respond for 101 s, and then finished the sentence. A like text took
125 s. On 12.4.1990, sentences of 98, 196 and 308 places took 3 s, 12 s and 47 s.

*Change dates* leads there too, on a long poem with no full stop before its end. I moved one of 308
words from 12.4.1990 to 23.6.1976, which took out 220, and *Surprise me* then took 59 s. (The seven
dates that I tried first left a dead end, where the button is off.)

### For the owner to decide

README.md names each of these gaps. I tried them, and each could hurt a writer.

1. **Should the words that new dates take out be kept somewhere?** Change "I am here!" on 12.4.1990 to
   "Month first", and all three words go, as the form warns. After a reload, or a look at another
   poem, they're gone for good, and the form doesn't say that only Undo holds them. Adding a second
   person took 245 words out of 308.
2. **Is it all right to lose a change when two tabs save at the same moment?** I had two tabs, on
   different poems, press *Surprise me* in the same millisecond. Six times out of six, one tab's
   sentence vanished with no notice. One person could hardly do this by hand.
3. **Should the old copy of the notebook be removed without being compared?** I wrote a changed poem
   to the old place, as a tab left open on an early release would. The next load removed it with no
   notice, and kept only the older version from the new place.
4. **Should the page insist on an answer about "a" or "an"?** On 1.6.2003, type "I honour", take
   "honour" as a noun without switching its article, and click "I". The only suggestion is "a",
   though SPEC.md says that a suggested word always has a grammatical ending.

Storage that's edited by hand can also make the sheet name 25.12.2001 over the digits of 12.4.1990.
I found no way to do that from the page.

## 2027-01-08, of b40fe9d

I used the built page in Chromium, and looked where the review above didn't. I tried dragging by
mouse and by touch, phone sizes, composed (IME) typing, Ctrl+Z and double clicks in dialogs, PDFs on
three papers and in landscape, the saved SVG, 30 birthdays, far time zones, blocked storage, a killed
browser, a frozen tab, the Back button, a tab on an earlier release, and a notebook of 300 poems.
I also made over 10,000 random edits, some on a full poem, and compared the digits, the rails, the
verse and the spiral after each. I found one new bug, and no proved rule that fails. I didn't listen
to the sound, or use a real phone or another browser.

### Bug 3: Backspace on an empty poem panics, and the page can't be written in

**Input.** Click *New poem*, click the word field, and press Backspace. Typing `Ho` and pressing
Backspace once too often does it too, and so does clearing "How I wish" with four Backspaces, or
starting a poem on a birthday in place of *New poem*.

**Right answer.** Nothing happens, since there's no word to take out. *Take out* is off there.

**What it did.** It showed "Something went wrong", and the console had "require is false". The tray
and the status line vanished, and no place on the rails was lit. Typing `How ` then left the field
and the poem empty, and *Surprise me* wrote nothing. Each of those panicked again. Clicking *New poem*
didn't help.

Clicking a place on the rails brought the page back, as did Undo or a reload, but nothing tells the
writer so. No saved poem was lost.

### For the owner to decide

These go on from the four above.

5. **After a swap, should a typed "." go where *Full stop* would?** README.md says that they're the
   same. In "How I wish I could calculate pi", swap "could" for "might" from the tray. The cursor goes
   to the end, and the status line says "Give it a full stop". Typing "." gave "How I wish I might!",
   with a cross, and "Calculate pi" on a new line. Backspace after a swap goes the other way, and
   takes out "pi".
6. **Should Escape in the box ask first?** It closes the box and drops all that was typed there, and
   Undo can't bring that back. In the word field, the same key only clears a search.
7. **Should a long paste into the word field slide in one block at a time?** With 314 words, the rails
   scrolled to the end, and showed no words there for over 45 s. The box shows them at once.
8. **Is it all right that a tab on an earlier release strips every poem?** README.md names this gap.
   I saved "How I wish, / I could: calculate pi?", and typed one word into another poem in a tab on
   a789d65. The first became "How I wish I could calculate pi!", on one line, with no notice.

Two small things: after a killed browser, the page kept every word but opened on the first poem and
not the last one used. And at 320 px, with a word picked, the page was 356 px wide.
