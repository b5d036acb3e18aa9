# Reviews

## 2027-01-09, of de1ee79

I drove the built page in headless Chromium, on its software GPU, by mouse, keys and touch. I tried Stop and Escape before and after the heat, held keys, keys inside each dialog, two fingers, a drag that ends off the desk, odd lettering, 17 window sizes, the album with and without a GPU, and four minutes of her printing. In scratch tests, the world took 4,800 random inputs and opened from 200 seeds with no panic. I found no fault in the counts, the transfer, fixed powder or calling off a pressing. No real GPU or phone was tried.

### Bugs

**1. The album shows and saves an old picture of the desk's sheet, as if it were current.**
- Input: open `?blank`, and open and close the Album. Draw a bar, Dust all and Press. Have the browser take its GPU away, with none to be had for a while. Open the Album, and Save.
- Right answer: the sheet with its bar, or word that its picture isn't ready. README.md says that the album has the sheet on the desk "as it was when the album was opened". Someone whose GPU has gone is likely to save and then reload, which loses the print.
- What it did: it showed "Sheet 1, on the desk", with Save on and no warning in the dialog. The saved file was the blank sheet, byte for byte, though the ledger had 9,218 specks on paper. The right picture came only when the GPU was back. With a working GPU, the old picture is also shown at first, for about 0.4 s here.

**2. On an upright phone, the desk jumps when a job ends, and puts a step in the stroke that's being drawn.**
- Input: open `?blank` at 390 by 800, with a touch screen. Choose a fine pen and Dust all. Two seconds later, draw a finger slowly and dead level from (20, 40) to (140, 40), so that the dusting ends on the way.
- Right answer: a level line on rows 38 to 41, as the same movement gives with no job. The pens are meant to work during a dusting.
- What it did: the line is on rows 38 to 41 as far as column 76, and on rows 33 to 36 from there, on the plate and in the drawing. The desk's top is 6 pixels higher while the button says Stop. It moves at 375 and 360 wide too, but not at 412 or sideways. The widths may depend on the fonts.

### For the owner to decide

Each of these is as README.md describes, or is a gap that it names, but could cost a user some work.

- **A double click on Stop gives the sheet away.** Press a stamp, begin Run off six, and click Stop twice, 0.12 s apart, during a dusting. The second click lands on Let her print. She puts the sheet in the album, where it can never take another color, and wipes the plate. Should that button wait a moment after Stop, or ask first?
- **The hint can lead to a spoiled stamp.** Call off the ticket's dusted bar with the roller halfway down, and it says "Press it". Doing so prints the lower half alone: 4,806 specks, where the whole bar has 9,168. It also says "Press it" after a dusted bar is erased and another is drawn, and that prints the erased one.
- **Stop does nothing to a pressing in its last second, and doesn't say so.** Escape at 1.8 s left the print, with the button still saying Stop and the line under the title unchanged. The ticket makes no exception for the heat. This is README.md's open question.
- **A shape that's let go during a pressing or Charge all is dropped,** with no message.
- **A weak Pull prints a solid unevenly.** With Electrode at 0.7 and Pull at 0.2, the thinnest square had 112 specks and the fullest 256. README.md promises half, and names no Pull. It held at 0.3 and at the starting Pull. This looks like the intended mottling.
- **It isn't proved that a called-off pressing leaves the plate's charge alone,** except from Stop onward. In a scratch copy whose roller drained every cell that it passed, all 194 claims were still proved. The program is right, and tests check it.

## 2027-01-09, of ccff709

The code is as it was for the review above, so its two bugs stand, and I looked elsewhere. I drove the built page in headless Chromium, on its software GPU, with the desk only painted for screenshots. I tried the window sizes where the desk changes its layout, small phones, 25 minutes of her printing, a crash of the browser's GPU process, a rack of 60 stencils, a held Enter, Caps Lock, keys after a button is disabled, the album opened during a stroke, and a change of tool or mouse button during one. In scratch tests, I measured halos of thin lines at six places, fading at six settings of the dials, six colors on one stamp, and Dust all with a hand waving or just after a wipe. I saw no panic, and no lost print or stencil. No real GPU or phone was tried.

### Bugs

**1. At some window sizes, the pointer misses all that it points at, so nothing can be drawn where the plate is.**
- Input: open `?blank` with the page at 888 by 900. Drag the charge pen across the plate, from pixel (229, 360) to (343, 360). Click the second stamp, at (655, 303).
- Right answer: a bar on the plate, and the mark on the second stamp. At 889 by 900, the same drag puts 16,502 of charge on the plate.
- What it did: the plate stayed at 0 charge, the mark stayed on the first stamp, and the pen was shown about 250 pixels from the pointer. The same drag also drew nothing at 966 by 963, 967 by 964, 971 by 967 and 972 by 968. It's rare: each is a single width, just where the sheet moves from below the plate to beside it, and I found one for 4 of the 12 heights from 960 to 971. The sizes may depend on the fonts.

**2. On a phone that's 320 wide, Wipe covers the end of Run off six.**
- Input: open `?blank` at 320 by 640, with a touch screen. Draw a bar, and tap the right end of Run off six, at pixel (162, 613).
- Right answer: buttons that don't overlap, so that the tap runs off six.
- What it did: it wiped the plate, though the rack keeps the drawing. The two overlap by 9 pixels, and "Pull" is written over "3 Print". The buttons are clear of each other at 344, but below 357 Undo sticks out past the page's right edge.

**3. The pen's finest line can leave a faint halo, though README.md says that it leaves none.**
- Input, in a scratch test: a line of the finest pen from (20, 100.5) to (140, 100.5), dusted in soot and pressed. Wipe twice, Charge all, and Dust all with Electrode at 0.7. Press on the same stamp, with Pull where it starts.
- Right answer: the two cells around the line print about as on a blank stamp. halos.tests asks for 90% of the specks, and on row 100 exactly, eight seeds gave 95% or more.
- What it did: half a cell lower, seven of the eight seeds gave 68% to 85%. A line from (20, 40) to (140, 160) gave 85% to 93%. A hand seldom lands on a whole row. This is slight, and it may be the README that should change.

### For the owner to decide

- **A New sheet that's stopped still moves the mark.** Print the first stamp, mark the second and draw again. Ask for Dust all and New sheet, and then Stop. The old sheet stays, but the mark is back on the first stamp, so Dust all and Press print over that. Only the marker and the guide show it, and README.md doesn't say that New sheet moves the mark.
- **A tool can go on after it's put down.** Hold the puffer still and hit L: the toolbar shows the light pen, but the puffer went on pouring for the two seconds that I held it. A pen also goes on drawing once the left button is up, if the right one is down. When I withheld a release from the page, as a browser's menu might, it drew with no button down.
- **Run off six doesn't always give fainter copies.** After Charge all, with Electrode at 1, the first stamp had 35,800 specks and the sixth 36,900. With Electrode where it starts and Pull at 0.1, they went from 2,879 to 15,818. With the dials where they start, they do fade, from 23,365 to 14,916. This looks like the physics, since a weaker charge holds less.
- **An album with no picture has no Close button,** as when there's no GPU. On a phone 390 wide, it's closed by a tap in the margin around it, which is 8 pixels at the sides and 24 at the top.
