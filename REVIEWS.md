# Reviews

## 2027-01-08, of 6599636

I used the built page in Chromium, with real keys and clicks. I tried *Change dates* (half-cleared
dates, 30 February, a two-digit year, a double click, Ctrl+Z in the form, 390 px), odd spaces and
marks in the box, pasted lines, two tabs changing or deleting a poem under an open form, a full
storage, a notebook cut short, and 314 words on the rails and in a PDF. The 314 digits are those of
pi. I found two bugs, and no proved rule that fails.

### Bug 1: rubbing out a refused word can place part of it, and then take words out of the poem

**Input.** On the opening poem, "How I wish", paste `also could calculate pi. ` into the word field.
"also" is refused, and the line waits. Put the caret after "also", and press Backspace four times,
meaning to type "I" in its place.

**Right answer.** The poem is still "How I wish", and "could calculate pi." waits in the field.
README.md says that a pasted line waits at a refused word, even if you rub that out, "until you type
or choose a replacement, or press Enter". None of those was done.

**What it did.** The third Backspace placed "a" and the rest of the line, and emptied the field. The
fourth took out "pi" and its full stop. That left "How I wish a could calculate", with a cross.

It happens when what's left of the word, part way through, is a listed word that fits:

- With Delete from the front, the same line gives "How I wish, O, could calculate pi!"
- In a new poem, paste `How I wished I could calculate pi. ` and rub out "wished" with six
  Backspaces. That saves "How I wish", and "I could calculate pi." is in neither the poem nor the
  field. There's no notice and no cross. Undo can bring it back until a reload.

### Bug 2: *Surprise me* freezes the page for minutes on a long sentence with many gaps

**Input.** On pi, use a text of 313 gaps (`_ `) and then `sky`. Click the first gap, and then
*Surprise me*.

**Right answer.** The sentence is finished within a few seconds. Pointing at a word in the tray shows
a whole ending for that same sentence in 0.2 s.

**What it did.** The page didn't respond for 101 s, and then finished the sentence. A like text took
125 s. On 12.4.1990, sentences of 98, 196 and 308 places took 3 s, 12 s and 47 s.

*Change dates* leads there too, on a long poem with no full stop before its end. I moved one of 308
words from 12.4.1990 to 23.6.1976, which took out 220, and *Surprise me* then took 59 s. (The seven
dates that I tried first left a dead end, where the button is off.)

### For the owner to decide

README.md names each of these gaps. I tried them, and each could hurt a writer.

1. **Should the words that new dates take out be kept somewhere?** Change "I am here!" on 12.4.1990 to
   "Month first", and all three words go, as the form warns. After a reload, or a look at another
   poem, they're gone for good, and the form doesn't say that only Undo holds them. Adding a second
   person took 245 words out of 308.
2. **Is it all right to lose a change when two tabs save at the same moment?** I had two tabs, on
   different poems, press *Surprise me* in the same millisecond. Six times out of six, one tab's
   sentence vanished with no notice. One person could hardly do this by hand.
3. **Should the old copy of the notebook be removed without being compared?** I wrote a changed poem
   to the old place, as a tab left open on an early release would. The next load removed it with no
   notice, and kept only the older version from the new place.
4. **Should the page insist on an answer about "a" or "an"?** On 1.6.2003, type "I honour", take
   "honour" as a noun without switching its article, and click "I". The only suggestion is "a",
   though SPEC.md says that a suggested word always has a grammatical ending.

Storage that's edited by hand can also make the sheet name 25.12.2001 over the digits of 12.4.1990.
I found no way to do that from the page.
