# Stamps from Static

A photocopier, taken apart. A printmaker draws on a plate in electric charge, wafts colored powder over it, and presses it onto a sheet of postage stamps, one color at a time. Every speck is simulated, and the flaws come from that: hollow centers, halos, mottling, fading and ghosts of earlier prints.

    stet run     # serves it at http://127.0.0.1:8080, for a browser that has WebGPU
    stet test    # needs Chromium, to look at the page

Left alone, she prints sheet after sheet from eight designs. Touch the plate or a tool, and the desk is yours until you ask her back. She then wipes the plate without asking, and only prints on rows that are blank. A sheet is yours if it has a pressing that you asked for, even on top of one of hers, and she never prints on that: she first puts it in the album and takes a new one. A pressing of hers that ends after you take over doesn't make a sheet yours, and nor does one that you call off.

1. **Charge.** Draw with the charge pen, or charge the whole plate and erase with the light pen. The shapes, the rack and the guide are beside the plate.
2. **Dust.** Hold the puffer over the plate, or dust all of it. The electrode decides whether solid shapes fill in. From 0.7 up, Dust all leaves a solid even, if Pull is where it starts or stronger: inside a border of 20 cells, no square of 20 by 20 prints less than half the specks of the fullest.
3. **Print.** Click a stamp and press it, or run off all six as the charge fades. The pull decides how much powder comes across.
4. **Start again.** Wipe the plate for the next color, or take a new sheet.

Jobs wait their turn, and a key that's held asks for just one. A job keeps the jar, Electrode and Pull that it was asked for with, so you can choose the next ones while it waits or runs. Run off six keeps them for all six stamps, and a pressing goes on the stamp that was marked when it was asked for. The puffer in your hand always has the jar that's chosen now. The plate has the running job's Electrode, or the dial's when there's no job. Your jobs never move the jars or the dials, but while she works they follow her.

In any window from 320 wide, the desk keeps its place and size, whatever the button or the line under the title says. At every size, the tool is where you point, and a click on a stamp marks that stamp.

With only a keyboard, Tab to the desk, move the tool with the arrows, and hold Space to use it. A shape is dragged out for as long as Space is held, and leaving the desk cancels it.

The album has pictures to zoom in on and save: the latest 24 sheets, and every older one that's yours. It never shows or saves a picture that lacks a print which its sheet had when you opened the album. Until the right one is ready, that sheet's page says so, with Save off. Pictures that are still true can be seen and saved even with no GPU.

Add `?blank` to the address to start with an empty desk.

## Stopping
**Stop** ends the job that's running, and drops those that are waiting. Escape does the same whenever the button says Stop, unless it cancels a shape or closes a dialog. It never takes over from her.

**Stop undoes what New sheet did to the mark.** Asking for a New sheet marks the first stamp, for the jobs behind it. If Stop drops it, waiting or running, the mark goes back to where it was, unless it has been moved since, by you or by Run off six. A click on the stamp that's already marked doesn't move it. If several are dropped, that goes for each, from the latest back.

**Let her print is off for a second** whenever the button changes to it, so that a press which was meant for Stop or Take over can't give her the desk. It's dimmed meanwhile, and keeps the focus. Stop and Take over act at once.

**Stop calls off a pressing of yours.** The roller goes no further, and within half a second the stamp is back in its place, without the new print. The line under the title says so meanwhile. The powder that the pressing had drawn off the plate goes in the tray, and the rest stays where it lies. The plate's charge doesn't fade, so you can dust again and press the right stamp. Undo still can't go back past it. A job that you ask for afterward waits until the stamp is back, and stopping again only drops waiting jobs.

**It's too late once the heat has flashed,** about a second and a half into the pressing's two and a half. The print is fixed then, and fixed powder never moves again. So Stop only drops the waiting jobs, and the stamp comes back as usual, with its print. A pressing of hers always runs to its end, even if you take over and then click Stop.

## Designing a stamp
**Shapes and letters.** Either pen draws Freehand, a Line, a Box, an Oval or Letters. A box or an oval is outlined at the pen's size, or filled just to where you drag. Dragging shows a preview, and the plate only changes when you let go. Escape cancels it, and so does letting go within a cell of where you began. Whatever is off the plate is cut off.

Letters are as large as will fit in the box that you drag, and in the middle of it. They keep her proportions and her weight, whatever the pen's size. They take up to 16 of A to Z, 0 to 9, space, period and hyphen, and lower case becomes capitals. Anything else is refused with a message, and dragging then draws nothing.

**Your drawing.** A mark is one stroke, shape, lettering, Charge all or laid stencil of yours. A job that's stopped counts as far as it got, and a stroke or a shape that misses the plate isn't a mark. Your drawing is the charge that your marks since the last wipe began would leave on a clean plate, with no fading, no ghosts and nothing of hers. The pens do nothing while a job is changing the plate's charge, and a stroke that's held through such a job, or through Undo, goes on as a new mark.

**Undo,** or Ctrl+Z, takes your latest mark off the plate and out of your drawing, for up to 50 marks. It moves no powder. It can't go back past a pressing or a wipe, and it's off while any job runs or waits.

**The rack.** When a wipe begins, yours or hers, your drawing goes in the rack as a stencil, unless it's empty or just like one that's there. The rack shows your drawing in progress, and then every stencil, newest first. Choosing a picture asks for a job that lays it on the plate, as it was when you asked. That raises each cell to the picture's charge and lowers none, so ghosts stay. Only you can remove a stencil, and you're asked first.

**The guide** shows the marked stamp's prints on the plate, as faint hatching in their colors, where a pressing with no slip would meet them. It never prints. It has a switch, and is hidden while she works.

Choosing a shape, drawing and laying take over from her. Undo, the guide's switch and removing a stencil don't.

## Limits
- Nothing outlasts the page, not even the rack. Once you've done any work, the browser asks before it's closed or reloaded, but a crash loses whatever hasn't been saved.
- The album's 24 count the sheet on the desk, as it was when the album was opened.
- The hint goes by totals, so it doesn't notice if a dusted mark is erased and another of the same size is drawn. It may say "Your turn" over a ghost, or say to press when a called-off pressing has taken part of the powder.
- The guide leaves out fog, and a print that's nearly as thin.
- On a phone, the ledger is below the fold.
- Thin lines and hollow outlines may leave little or no halo.
- The finest line can leave a faint halo.
- A solid is only promised to print evenly from the starting Pull up.
- Run off six may not fade at a high Electrode or a weak Pull.
- The toolbar needs a window 360 wide.

## The rules
All the charge and powder is kept in whole numbers, in one `Workshop` (site/src/rules/workshop.stet). Other modules can't write its fields, and the page only ever makes one. The page passes on each thing that you do as an *input*, and moves the world along in *steps*, 60 to a second if the browser keeps up. Powder on paper is *loose* until the heat fixes it.

These are **proved** of the powder and the charge:

- **Powder is counted exactly.** For each color, the specks on the plate, in the air, on paper and in the tray add up to those that have left its jar. Paper includes the finished sheets.
- **Charge is counted exactly.** The charge on the plate, in the air, on paper and in the tray adds up to just what has been taken from the earth. The earth's only changes when a speck leaves a jar, or when a cell of the plate or the paper is charged or drained.
- **The figures that are worked out for the ledger** are the true counts for each place, and they balance.
- **No count is ever forgotten.** Powder never goes back to a jar, or leaves the tray. Loose powder only leaves the paper when a pressing is called off, and then for the tray.
- **A speck transfers only when the paper's pull beats the plate's hold,** and a transfer takes every speck for which it does. The pull is the speck's charge times the paper's at that cell. The hold is its charge times the plate's, plus its own grip. Powder has no other way onto paper, and paper that's nowhere charged more than the plate takes none.
- **Fixed powder never moves again.** Fixing adds the loose powder to the sheet just as it lies. Nothing changes what's already there, and a finished sheet goes to the album as it was.
- **A speck that moves keeps its color, charge and grip.** Moving it, or charging a cell, changes no other speck or cell.
- **Each tool and job changes only its own part.** Powder only leaves a jar for the puffer or a dusting, and only leaves the plate for a pressing or a wipe. Only a pressing adds to the paper. The plate's charge only changes for a pen, Undo, Charge all, a stencil, a pressing or a wipe.

These are **proved** of your drawing:

- **Undo gives each cell of the plate and of your drawing just what it had before the latest mark,** and moves no powder. It remembers 50 marks. Each shape, Charge all or laid stencil is a new mark, and only a pen that's still held down can add to one. A pressing, a wipe, or any charging or drawing of hers forgets them all. While there's a job, or the desk is hers, Undo does nothing.
- **Only your own marks add to your drawing.** Apart from those and Undo, only a wipe changes it, by clearing it. A pen gives the plate and the drawing the same amount in each cell, and leaves no mark while a job is changing the plate's charge.
- **A stencil never changes, and only leaves the rack when you remove it.** As a wipe begins, it puts the drawing at the front of the rack, unless that's empty or already there.
- **Laying a stencil raises each cell to the stencil's charge, and lowers none.** It works from the top down, and has done every row if it runs to its end. The job keeps the picture that it was asked for with.

These are **proved** of jobs and pressings:

- **A job keeps the jar and the dials that it was asked for with,** whatever you choose later. Your own puffer is given the jar that's chosen now. While the desk is yours, only you move a jar or a dial.
- **A job is only dropped by Stop, or when you take over from her.**
- **Asking for a New sheet doesn't change where Stop would leave the mark.** That only changes when the mark is moved in some other way, or a New sheet runs to its end, and it's then where the mark is. It's only tested, against a slow model, which of several New sheets has to end for that.
- **A print only goes on the stamp that its pressing names,** whatever has been marked since.
- **A stamp never leaves the press with loose powder or charged paper,** however it's interrupted.
- **Stop calls off a pressing of yours just when it has begun and hasn't reached the heat.** Nothing else calls one off, and hers never is. How soon the heat comes is only tested.
- **A pressing that's called off changes no stamp, nor your drawing or the rack.** It gets no further, and its loose powder goes in the tray. It ends within 30 steps, whatever you do meanwhile, and Undo can't go back past it.
- **Once it's called off, a pressing takes no more powder or charge from the plate.** It's only tested that it took no charge before that, and no powder but what went to the paper.
- **Each frame gives the world all the inputs that are waiting,** with a GPU or without.

These are **proved** of the printmaker and the album:

- **Once you touch the plate or a tool, she doesn't take the desk back** until she's asked. Taking over drops all her jobs, apart from a pressing that has begun.
- **She never prints on a sheet that has a pressing of yours.** Each print is marked with who asked for it, whoever has the desk when it ends.
- **She only plans to press rows that are blank.** She plans a new sheet just when no row is blank, or the sheet is yours. With yours, she plans nothing else first.
- **Each finished sheet goes to the album,** and waits there until it has a picture. All its prints are passed on to be drawn, however many there are.
- **The album keeps the 24 pictures that were added last, and any older one of a sheet that has a pressing of yours.** A picture replaces any other with the same sheet number, and it's only tested that no two sheets share one.
- **A page of the album never has a picture with fewer prints than its sheet had when the album was opened,** and it does have any picture that's kept and has enough. This is proved for the desk's sheet, and for each finished one that was still waiting. Any other has the picture that was made when it was finished. That the dialog shows and saves what's on the page is only tested.

The proofs leave out what's drawn on the screen, and how long anything takes by the clock. They don't say that a click or a key becomes the right input, or that the page never puts back an older copy of the world. They mostly don't say that a job gets its work done, or that the world keeps running: many indexes and sums in the physics are **checked at run time**, and if one failed, the world would stop.

These are **only tested**:

- The physics: that specks find edges first, repel each other and cancel the charge that drew them, that a solid is dusted evenly, how much charge the roller lays on the paper, and the halos, fading and ghosts that follow.
- Which cells a stroke, a shape or a letter covers, which words are refused, and where one stroke's mark ends and the next begins. That a stencil, from first mark to laying, comes out as a replay of your marks would: a slow model checks the plate, the drawing, Undo and the rack after each of a dozen drawn moves.
- The preview and what cancels it, the rack's pictures and its question, and where and when the guide shows. The world is never told of the guide, and a test prints the same sheet with it on and off.
- That the plate, Undo, Dust all, Press and Wipe are in sight together at 390 by 800 and 844 by 390, and that Press's tip and the zoom buttons keep clear. That the desk stays put for each label and line, in fifteen windows.
- That the pen and a click land on what's shown, on both sides of where the sheet moves from below the plate to beside it, with 1, 1.5 or 2 dots to a pixel. The compiler checks that one function lays out the desk for both the picture and the pointer.
- That a job's result is the same, speck for speck, whatever is chosen after it's asked for, and that the jars and dials follow her.
- That a pressing which isn't called off prints as it did before one could be, for one dusted bar, and that Stop changes nothing in it at any step after the heat. That a called-off stamp slides back within half a second, the line that says so, and all that Escape does.
- That a pressing which isn't called off does end, and that Press names the marked stamp. That she plans from the sheet as it stands and follows her plan, and that each of her pressings takes most of its powder.
- Which hint is given, on both sides of each threshold below.
- The controls, by mouse and by keyboard, shapes by touch too, the tip on Let her print, the second for which that is off, and the question before the page is left.
- That each sheet gets its own picture, that the pages are in order, and that the album tries again every two seconds if the browser refuses to make one.
- That losing the GPU loses no print, count, input or sheet, even in a hidden tab or while a picture is being read back.
- All that's shown. Page tests read the captions, and look in the picture for the charge, the powder in each place, the tools, the prints and a halo. For one seed, they run the same world as the page. They compare each figure and strip in the ledger with it, look on the desk for each of the opening row's impressions, and look in a saved picture for every one of its specks, and for bare paper where there are none. They also leaf through a full album.

The tests draw on Chromium's software GPU, and it hasn't been tried on a real one.

## Halos
A solid mark holds the paper off the plate, so the roller's pull is weak beside it, and a later color stays on the plate there. With Pull where it starts, the two cells around the mark get at most a third of the specks that a blank stamp would, and from eight cells out it prints as on a blank one. A weaker pull widens the rim, and the strongest fills in over two thirds of the six cells around the mark. The rim follows the mark on the paper, however that has slipped, and begins on the mark's outermost cell. Further in, a later color prints on top and mixes. Fog leaves no halo. The pen's finest line, which is two cells wide, leaves a faint one or none. A line of four cells leaves a whole one, and the outline of a hollow mark leaves a faint one or none.

She pulls hard on a color that has to fit in among earlier marks, and keeps her usual pull, and so its halo, for the backgrounds of the moth, the carp and the spark.

## The hint
When nothing is running, the line under the title suggests the next step. With no charge on the plate, or only a ghost, it says to draw. It says to press after Dust all, or once the puffer has landed 3,000 specks, until a tenth of the powder has come off or a tenth more charge has gone on. It also says to press whenever the powder has a third as much charge as the plate. Otherwise it says to dust.

## Liberties
The field is a few blurs of the plate's net charge, and specks repel by their density on a coarse grid, not pair by pair. The paper's gap is a tent of fixed slope over each solid mark, whatever its thickness. A print isn't mirrored, as a real one would be. The jars never run out, and the tray's heap shows only the latest powder. The row of stamps that's there when the page opens keeps the same rules, but its powder was settled by the field without being flown.

## The code
It's all in site/src.

| Where | What |
|-|-|
| rules/ | The workshop and its claims, and stencils |
| physics/ | The pens, the field, the wind, powder in flight, the wiper, the press and the relief of earlier prints |
| art/ | Her designs and her alphabet, as pen strokes, and your shapes |
| studio, jobs, dusting, printmaker, world | The tools, the jobs that use them, whether the plate is dusted, and whose turn it is |
| drawing, rack | Your drawing, Undo, and the stencils that are kept |
| scene/ | The shaders. There are no images, and each speck is drawn as a dot of its own |
| app, session, desk, controls, shapes, stencils, ledger, captions, album, help | The page |
| shelf | Which pictures the album keeps and shows, and which sheets are waiting for theirs |

The page uses Stet's look, icons, dialog, tooltips, shortcuts and extra/zoomable. The ledger isn't an extra/data_table, since it's five live readings in the top bar, with nothing to sort, filter or select. Undo isn't extra/undo, since the claims have to name the earlier versions, which that keeps private, and there's no redo. The rack isn't extra/sortable, since its order is fixed. Escape isn't one of the shortcuts, since a tooltip that's showing would keep it from them.
