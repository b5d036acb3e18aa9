# Stamps from Static

This is a photocopier, taken apart so that you can print postage stamps with it. You draw on a plate in electric charge, dust it with colored powder, and press it onto a sheet of six stamps, one color at a time. Every speck is simulated, and the flaws come from that: hollow centers, halos, mottling, fading and ghosts of earlier prints.

A printmaker works at the same desk. Left alone, she prints sheet after sheet from eight designs, and she steps aside when you touch the plate or a tool.

## Print your first stamp
You need Stet, and a browser that has WebGPU. Start the page from this folder:

    stet run

1. Open http://127.0.0.1:8080/?blank, which starts with an empty desk. Without `?blank`, it opens with her at work.
2. Click **Charge all**. When the wire has crossed the plate, the ledger, which is the row of figures, says that the plate has +735,800 charge.
3. Click **Dust all**, and then **Press**. Each is a *job*, which waits its turn, so you can click both at once. They take about six seconds, and leave the first stamp pink.
4. When they have ended, click **Album**, and then **Save**. You get stamps-1.png, which has pink on the first stamp alone.

For a design of your own, click **Wipe** twice, draw with the charge pen, choose a jar, and dust and press again. The light pen erases, **Electrode** decides whether solid shapes fill in, and **Pull** decides how much powder comes across. The *marker* shows which stamp Press will print on, and a click on another moves it. **Run off six** dusts and presses every stamp as the charge fades. The **?** button explains the flaws and lists the keys.

## What is proved, and what is only tested
    stet prove    # proves the claims
    stet test     # runs the tests, which need Chromium and take about a quarter of an hour

The page passes on each thing that you do as an *input*, and moves the world along in *steps*, 60 to a second if the browser keeps up. Powder on paper is *loose* until the press's heat fixes it. A *mark* is one stroke, shape, lettering, Charge all or laid stencil of yours. Your marks make up *your drawing*, which a wipe keeps in the rack as a *stencil*.

### Proved of the powder and the charge
- **Powder is counted exactly.** For each color, the specks on the plate, in the air, on paper and in the tray add up to those that have left its jar. Paper includes the finished sheets.
- **Charge is counted exactly.** The charge in those four places adds up to just what has been taken from the earth. The earth's only changes when a speck leaves a jar, or when a cell of the plate or the paper is charged or drained.
- **The figures that are worked out for the ledger are the true counts,** and they balance.
- **No count is ever forgotten.** The page only makes one set of counts. Powder never goes back to a jar, or leaves the tray. Loose powder only leaves the paper when a pressing is called off, and then for the tray.
- **A speck transfers only when the paper's pull beats the plate's hold,** and a transfer takes every speck for which it does. The pull is the speck's charge times the paper's at that cell. The hold is its charge times the plate's, plus its own grip. Powder has no other way onto paper, and paper that's nowhere charged more than the plate takes none.
- **Fixed powder never moves again.** Fixing adds the loose powder to the sheet just as it lies, and a finished sheet goes to the album as it was.
- **A speck that moves keeps its color, charge and grip.** Moving it, or charging a cell, changes no other speck or cell.
- **Each tool and job changes only its own part.** Powder only leaves a jar for the puffer or a dusting, and only leaves the plate for a pressing or a wipe. Only a pressing adds to the paper. The plate's charge only changes for a pen, Undo, Charge all, a stencil, a pressing or a wipe.

### Proved of your drawing
- **Undo gives each cell of the plate and of your drawing just what it had before the latest mark,** and moves no powder. It remembers 50 marks, and only a pen that's still held down can add to one. A pressing, a wipe, or any charging or drawing of hers forgets them all. While there's a job, or the desk is hers, Undo does nothing.
- **Only your own marks add to your drawing.** Apart from those and Undo, only a wipe changes it, by clearing it. A pen gives the plate and the drawing the same amount in each cell, and leaves no mark while a job is changing the plate's charge.
- **A stencil never changes, and only leaves the rack when you remove it.** As a wipe begins, yours or hers, it puts your drawing at the front of the rack, unless that's empty or already there.
- **Laying a stencil raises each cell to the stencil's charge, and lowers none,** so ghosts stay. It works from the top down, and has done every row if it runs to its end. The job keeps the picture that it was asked for with.

### Proved of jobs and pressings
- **A job keeps the jar and the dials that it was asked for with,** whatever you choose later. Your own puffer is given the jar that's chosen now. While the desk is yours, only you move a jar or a dial.
- **A job is only dropped by Stop, or when you take over from her.**
- **Asking for a New sheet doesn't change where Stop would leave the marker.** That only changes when the marker is moved in some other way, or a New sheet runs to its end, and it's then where the marker is. Which of several New sheets has to end for that is only tested.
- **A print only goes on the stamp that its pressing names,** wherever the marker has gone since.
- **A stamp never leaves the press with loose powder or charged paper,** however it's interrupted.
- **Stop calls off a pressing of yours just when it has begun and hasn't reached the heat.** Nothing else calls one off, and hers never is, even after you take over.
- **A pressing that's called off changes no stamp, nor your drawing or the rack.** It gets no further, and its loose powder goes in the tray. It ends within 30 steps, whatever you do meanwhile, and Undo can't go back past it.
- **Once it's called off, a pressing takes no more powder or charge from the plate.** It's only tested that it took no charge before that, and no powder but what went to the paper.
- **Each frame gives the world all the inputs that are waiting,** with a GPU or without.

### Proved of the printmaker and the album
- **Once you touch the plate or a tool, she doesn't take the desk back** until she's asked. Taking over drops all her jobs, apart from a pressing that has begun.
- **She never prints on a sheet of yours,** which is one that has a print that you asked for, even on top of hers. A print belongs to whoever asked for it, whoever has the desk when it ends.
- **She only plans to press rows that are blank.** She plans a new sheet just when no row is blank, or the sheet is yours. With yours, she plans nothing else first.
- **Each finished sheet goes to the album,** and waits there until it has a picture. All its prints are passed on to be drawn.
- **The album keeps the 24 pictures that were added last, and any older one of a sheet of yours.** A picture replaces any other with the same sheet number. It's only tested that no two sheets share a number.
- **A page of the album never has a picture with fewer prints than its sheet had when the album was opened,** and it does have any picture that's kept and has enough. This is proved for the desk's sheet, and for each finished one that was still waiting. Any other has the picture that was made when it was finished.

### Only tested
The proofs leave out what's drawn on the screen, and how long anything takes by the clock. They don't say that a click or a key becomes the right input, or that the page never puts back an older copy of the world. They mostly don't say that a job gets its work done, or that the world keeps running. Many indexes and sums are **checked at run time**, and if one failed, the world would stop. These parts are only tested:

- **The physics:** tests check how specks find edges, repel each other and cancel the charge that drew them, how much charge the roller lays on the paper, and all the flaws that follow. A few prints, and one whole sheet of hers, are held to exact figures.
- **Drawing:** they check which cells a stroke, a shape or a letter reaches, which words are refused, and where one mark ends and the next begins. A slow model replays a dozen random moves, and checks the plate, the drawing, Undo and the rack after each.
- **Jobs:** they check that a pressing ends, how soon its heat comes, and that Stop changes nothing in it after that. They check that a job's result is the same, speck for speck, whatever is chosen after it's asked for.
- **The printmaker:** they check that she plans from the sheet as it stands, that she follows her plan, and that each of her pressings takes most of its powder.
- **The controls:** they try these by mouse, by keyboard and by touch. That includes Escape, the hints, the rack's question, the question before the page is left, and that Press names the marked stamp.
- **All that's shown:** they look on the desk for the charge, the powder, the tools, the prints and the guide, and compare the ledger with a world from the same seed. They check the layout in fifteen windows, and that the pen lands on what's shown with 1, 1.5 or 2 dots to a pixel. The compiler checks that one function lays out the desk for both the picture and the pointer.
- **The album's dialog:** they leaf through a full album, and look in a saved picture for every one of its specks. They also check that losing the GPU loses no print, count, input or sheet, even in a hidden tab or while a picture is being read back.

The tests draw on Chromium's software GPU. No real GPU or phone has been tried.

## The finer rules
These add to the proved rules above.

### Whose turn it is
One button says Take over while she works, Stop while your jobs run, and Let her print when there are none. Choosing a tool, a shape, a jar or a stamp, turning a dial, drawing and asking for a job all take over from her. Undo, the guide's switch and removing a stencil don't. When you ask her back, she wipes the plate without asking. While she works, the jars and dials follow her.

Let her print is off for a second whenever the button changes to it, and as `?blank` opens, so that a press which was meant for Stop or Take over can't give her the desk. It's dimmed meanwhile, and keeps the focus. Stop and Take over act at once.

### Jobs and Stop
A key that's held asks for just one job. A pressing goes on the stamp that was marked when you asked for it. Run off six keeps its jar and dials for all six stamps, and moves the marker to each in turn. The plate has the running job's Electrode, or the dial's when there's no job.

Stop ends the job that's running, and drops those that are waiting. Escape does the same whenever the button says Stop, unless it cancels a shape or closes a dialog. It never takes over from her.

Asking for a New sheet moves the marker to the first stamp, for the jobs behind it. If Stop drops that job, waiting or running, the marker goes back, unless you or Run off six have moved it since. A click on the stamp that's already marked doesn't move it. If several are dropped, that goes for each, from the latest back.

When Stop calls off a pressing, the stamp slides back within half a second, and the line under the title says so meanwhile. The plate's charge doesn't fade, so you can dust again and press the right stamp. A job that you ask for waits until the stamp is back, and stopping again only drops waiting jobs. The heat comes about a second and a half into the pressing's two and a half. After that, Stop only drops the waiting jobs, and the stamp comes back with its print.

### Designing a stamp
Either pen draws Freehand, a Line, a Box, an Oval or Letters. A box or an oval is outlined at the pen's size, or filled just to where you drag. Dragging shows a preview, and the plate only changes when you let go. Escape cancels it, and so does letting go within a cell of where you began. Whatever is off the plate is cut off.

Letters are as large as will fit in the box that you drag, and in the middle of it. They keep her proportions and her weight, whatever the pen's size. They take up to 16 of A to Z, 0 to 9, space, period and hyphen, and lower case becomes capitals. Anything else is refused with a message, and dragging then draws nothing.

Your drawing is the charge that your marks since the last wipe began would leave on a clean plate, with no fading and no ghosts. A job that's stopped counts as far as it got, and a stroke or a shape that misses the plate isn't a mark. A stroke that's held through Undo, or through a job that changes the plate's charge, goes on as a new mark. Ctrl+Z is Undo, and its button is off when it would do nothing.

The rack shows your drawing, and then every stencil, newest first. Choosing a picture asks for a job that lays it on the plate. You're asked before a stencil is removed, and its number is never used again.

The guide shows the marked stamp's prints on the plate, as faint hatching in their colors, where a pressing with no slip would meet them. It never prints. It has a switch, and is hidden while she works.

### Solids and halos
With Electrode at 0.7 or more, and Pull where it starts or stronger, Dust all leaves a solid even. Inside a border of 20 cells, no square of 20 by 20 prints less than half the specks of the fullest.

A solid print holds the paper off the plate, so a later color stays on the plate beside it, and leaves a halo. With Pull where it starts, the two cells around the print get at most a third of the specks that a blank stamp would, and from eight cells out it prints as on a blank one. A weaker pull widens the rim, and the strongest fills in over two thirds of the six cells around the print. The rim follows the print on the paper, however that has slipped, and begins on its outermost cell. Further in, a later color prints on top and mixes. A line that's four cells wide leaves a whole halo, the pen's finest line or a hollow outline leaves a faint one or none, and fog leaves none.

She pulls hard on a color that has to fit in among earlier ones. She keeps her usual pull, and so its halo, for the backgrounds of the moth, the carp and the spark.

### The hint
When nothing is running, the line under the title suggests the next step. With no charge on the plate, or only a ghost, it says to draw. It says to press after Dust all, or once the puffer has landed 3,000 specks, until a tenth of the powder has come off or a tenth more charge has gone on. It also says to press whenever the powder has a third as much charge as the plate. Otherwise it says to dust.

### The album
The album has the sheet on the desk and the finished ones, to zoom in on and save. While a page has no picture, it says so, and Save is off. A page that has one works even with no GPU. If the browser refuses to make a picture, the album tries again every two seconds.

### The keyboard, fingers and small windows
With only a keyboard, Tab to the desk, move the tool with the arrows, and hold Space to use it. A shape is dragged out for as long as Space is held, and leaving the desk cancels it. While one finger is using a tool, any other is ignored.

In any window from 320 wide, the desk keeps its place and size, whatever the button or the line under the title says. At every size, the tool is where you point, and a click on a stamp marks that stamp. At 390 by 800 and 844 by 390, the plate, Undo, Dust all, Press and Wipe are in sight together.

## Limits
- Nothing outlasts the page, not even the rack. Once you've done any work, the browser asks before it's closed or reloaded, but a crash loses whatever hasn't been saved.
- The album's 24 pictures count the sheet on the desk, as it was when the album was opened.
- The hint goes by totals, so following it can spoil a stamp. It still says to press if a dusted mark is erased and another of the same size is drawn, or if a called-off pressing has taken part of the powder. It may also say "Your turn" over a ghost.
- Nothing tells you when Stop has come too late for a pressing.
- A shape that's let go while a job is changing the plate's charge is dropped with no message.
- A puffer that's held still pours on after a key picks another tool, until the pointer moves or is let go.
- A pen goes on drawing after the left button is up if the right one is still down, or if the browser never reports the release.
- The guide leaves out fog, and a print that's nearly as thin.
- A weak Pull prints a solid unevenly.
- Run off six may not fade at a high Electrode or a weak Pull.
- On a phone, the ledger is below the fold.
- The toolbar needs a window 360 wide. At 320, Wipe covers the end of Run off six.

## Liberties with the physics
The field is a few blurs of the plate's net charge, and specks repel by their density on a coarse grid, not pair by pair. The paper's gap is a tent of fixed slope over each solid print, whatever its thickness. A print isn't mirrored, as a real one would be. The jars never run out, and the tray's heap shows only the latest powder. The row of stamps that's there when the page opens keeps the same rules, but its powder was settled by the field without being flown.

## The code
It's all in site/src. An input goes from the page's controls to `session`, then to `World.accept`, and on to the `Studio`. All the charge and powder is kept in whole numbers in the studio's `Workshop`, whose fields no other module can write.

| Where | What |
|-|-|
| rules/ | The workshop and its claims, the ledger's accounts, and stencils |
| physics/ | The pens, the field, the wind, powder in flight, the wiper, the press and the relief of earlier prints |
| art/ | Her designs and her alphabet, as segments of pen strokes, and your shapes |
| world, input, printmaker | Whose turn it is, what you can do, and her plans |
| studio, studio/by_hand, studio/work | One step of the studio, what you do by hand, and the work of each job |
| world/specs, studio/specs | The spec functions that their claims are written in |
| jobs, queue, choices, hand | The kinds of job, the one that's running and those that wait, the jar, dials and marker, and a tool that's held |
| drawing, rack, dusting | Your drawing and Undo, the stencils that are kept, and whether the plate is dusted |
| session, opening, screen, readings | The frames that run the world, its seed, the GPU and the desk's layout, and when the ledger and the caption are read |
| app, desk, controls, shapes, rack_view, ledger, captions, album, help | What the page shows, and its controls |
| shelf | Which pictures the album keeps and shows, and which sheets are waiting for theirs |
| scene/ | The shaders. There are no images, and each speck is drawn as a dot of its own |
| helpers/ | What the tests share. Look here before you write another helper |

A module's tests are beside it, and a subject that spans modules has a file of its own, such as calling_off.tests or halos.tests. To run just one, use `stet test site/src/rack.tests`.

The page uses Stet's look, icons, dialog, tooltips, shortcuts and extra/zoomable. The ledger isn't an extra/data_table, since it's five live readings, with nothing to sort, filter or select. Undo isn't extra/undo, since the claims have to name the earlier versions, which that keeps private, and there's no redo. The rack isn't extra/sortable, since its order is fixed. Escape isn't one of the shortcuts, since a tooltip that's showing would keep it from them.
