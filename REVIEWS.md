# Reviews

## 2027-01-09, of de1ee79

I drove the built page in headless Chromium, on its software GPU, by mouse, keys and touch. I tried Stop and Escape before and after the heat, held keys, keys inside each dialog, two fingers, a drag that ends off the desk, odd lettering, 17 window sizes, the album with and without a GPU, and four minutes of her printing. In scratch tests, the world took 4,800 random inputs and opened from 200 seeds with no panic. I found no fault in the counts, the transfer, fixed powder or calling off a pressing. No real GPU or phone was tried.

### Bugs

**1. The album shows and saves an old picture of the desk's sheet, as if it were current.**
- Input: open `?blank`, and open and close the Album. Draw a bar, Dust all and Press. Have the browser take its GPU away, with none to be had for a while. Open the Album, and Save.
- Right answer: the sheet with its bar, or word that its picture isn't ready. README.md says that the album has the sheet on the desk "as it was when the album was opened". Someone whose GPU has gone is likely to save and then reload, which loses the print.
- What it did: it showed "Sheet 1, on the desk", with Save on and no warning in the dialog. The saved file was the blank sheet, byte for byte, though the ledger had 9,218 specks on paper. The right picture came only when the GPU was back. With a working GPU, the old picture is also shown at first, for about 0.4 s here.

**2. On an upright phone, the desk jumps when a job ends, and puts a step in the stroke that's being drawn.**
- Input: open `?blank` at 390 by 800, with a touch screen. Choose a fine pen and Dust all. Two seconds later, draw a finger slowly and dead level from (20, 40) to (140, 40), so that the dusting ends on the way.
- Right answer: a level line on rows 38 to 41, as the same movement gives with no job. The pens are meant to work during a dusting.
- What it did: the line is on rows 38 to 41 as far as column 76, and on rows 33 to 36 from there, on the plate and in the drawing. The desk's top is 6 pixels higher while the button says Stop. It moves at 375 and 360 wide too, but not at 412 or sideways. The widths may depend on the fonts.

### For the owner to decide

Each of these is as README.md describes, or is a gap that it names, but could cost a user some work.

- **A double click on Stop gives the sheet away.** Press a stamp, begin Run off six, and click Stop twice, 0.12 s apart, during a dusting. The second click lands on Let her print. She puts the sheet in the album, where it can never take another color, and wipes the plate. Should that button wait a moment after Stop, or ask first?
- **The hint can lead to a spoiled stamp.** Call off the ticket's dusted bar with the roller halfway down, and it says "Press it". Doing so prints the lower half alone: 4,806 specks, where the whole bar has 9,168. It also says "Press it" after a dusted bar is erased and another is drawn, and that prints the erased one.
- **Stop does nothing to a pressing in its last second, and doesn't say so.** Escape at 1.8 s left the print, with the button still saying Stop and the line under the title unchanged. The ticket makes no exception for the heat. This is README.md's open question.
- **A shape that's let go during a pressing or Charge all is dropped,** with no message.
- **A weak Pull prints a solid unevenly.** With Electrode at 0.7 and Pull at 0.2, the thinnest square had 112 specks and the fullest 256. README.md promises half, and names no Pull. It held at 0.3 and at the starting Pull. This looks like the intended mottling.
- **It isn't proved that a called-off pressing leaves the plate's charge alone,** except from Stop onward. In a scratch copy whose roller drained every cell that it passed, all 194 claims were still proved. The program is right, and tests check it.
