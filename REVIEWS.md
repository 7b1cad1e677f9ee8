# Reviews

## 2027-01-08, of 536f581
Two bugs were found, and both make the ripper take a piece that wasn't picked. That can't be undone, since the spot then refuses that remnant. Nothing was found wrong in the cutting, the figures or the rule about neighbors.

Places are in centimeters from the bed's top left corner, and the window is 1280 by 800.

### Bugs
**1. A double click on Cancel unpicks a piece.**
- *Input:* Finish a quilt, and pause. Pick Unpick, tap a starting patch, and double-click *Cancel*.
- *Right answer:* The quilt is as it was. README.md says that "canceling changes nothing".
- *What it did:* The question closed, and the piece that lay behind the button was unpicked. Quilt fell from 25,200 to 25,116.
- Other dialogs do it too. With Unpick in hand, a double click on *Keep this one* under *New quilt* took Quilt from 25,200 to 25,182, and turned off *By itself*. With Patch in hand, one on *Strip the bed* started a block, though that dialog says that nothing is sewn until you tap a starting patch.

**2. Near a seam, the ripper takes the piece beside the one that was tapped.**
- *Input:* Start a bare bed with no cloth, and pause. Add two remnants of 10 by 10 in linen of the middle tone, the first madder and the second indigo. Tap (104, 22) and then (95, 22), and play until both patches have landed. Pick Unpick, and zoom all the way in on their seam. Halfway down it, tap the blue patch about 10 pixels from the red, at (99.75, 22). Answer *Just this piece*.
- *Right answer:* The blue patch goes. README.md says that "a tap unpicks the piece under it", and the pixel under the finger is blue.
- *What it did:* The red patch went, and the blue one stayed.
- A piece is seen up to 0.6 cm from where it can be picked, which is about 19 pixels at full zoom. Worked out from the drawing's formula, about 8% of a finished quilt shows one piece and picks another, or none. In twenty hearts, 14 of the 218 pieces that are 1 cm broad would be missed by a tap on their very middle. A mouse shows the outline first, but a finger gets no warning.

### For the owner to decide
These look deliberate, or README.md names them.
- **Loud darks give a light ground, with no notice.** On the heart sketch, make up 25 remnants of 44 by 30 in the darkest fish, and 25 in linen of tone 6 (of 0 to 8), and tap (90, 70). Of the dark ground, 39% is sewn in light linen, while 21,089 cm² of darks are left in the bag. The notice never shows, since it counts fish as dark. With leopard spots it's 6%, and with linen none.
- **A dealt bag can also give the wrong tone with no notice.** In quilts made *By itself* from *Barely enough*, that averages under 1% of the bed. The worst of those tried was 4%, on Furrows.
- **A tap on a sewn piece doesn't keep the quilt.** Let the opening quilt finish, tap a piece with Patch, and turn *By itself* back on. The quilt is cleared 20 seconds later. README.md reads as if any tap on the bed keeps it. Yet pressing B there does keep it, though no block starts.
- **Pointing tells no story while the bag is empty,** since the caption asks for cloth. README.md gives no such exception.
- **On a phone held sideways** (667 by 375), the two bars leave a bed that's about 125 pixels wide.

### What was tried
- **On the page, in Chromium with a software GPU:** cases 1, 3 and 4 of the ticket on neighbors, and the second half of case 2. Double clicks on the bed and in dialogs. With the ripper, a drag let go off the canvas, a right click, a two-finger tap, a pinch and a canceled touch. Four sizes of window. A bag of 200 more armfuls, whose quilt was ripped along 24 rows and sewn again, three times over.
- **On the world alone:** 300 random sessions of taps, strokes, made-up cloth, unpicking and taking out blocks. The cloth that's drawn added up at every step, each quilt was finished, and each block was still a rectangle. And 360 quilts made *By itself*, 60 on each sketch, none of which needed more than *Barely enough*.
- **Not tried:** a real GPU or phone, and any other browser.

## 2027-01-08, of ab9810a
This second review looked where the first didn't, mostly at the pointer in a zoomed view. It found three more bugs. In two of them the ripper takes pieces that weren't picked, which can't be undone. Nothing was found wrong in the cutting, the figures or the notice. No code has changed since the first review, so its two bugs are still open.

Positions are in pixels from the window's top left corner, and the window is 1280 by 800. Each bug starts from the same kind of quilt: a bare bed with *Plenty* and one log cabin tapped in its middle, left to finish, and then paused with Unpick in hand. The bag is random, so the counts vary a little.

### Bugs
**1. Zoomed in, a drag that runs off the picture unpicks pieces that are out of sight.**
- *Input:* Press *Zoom in* once. Drag straight down from (440, 685), and overshoot onto the bottom bar, to (440, 790). The picture ends at 699.
- *Right answer:* Just the two strips that were crossed in the picture go. The ripper's ticket says that it takes "only the pieces that I picked", and nobody can pick a piece that they can't see.
- *What it did:* Two more strips went, which lay wholly behind the bar. Quilt was 24,830 at the picture's edge, and 24,590 at the end.
- A finger does it too. On a touch screen of 390 by 780, zoomed in once, a swipe up that ran 95 pixels onto the toolbar took two pieces in the picture and five behind the toolbar.

**2. Scrolling out during a drag rips a line across the quilt.**
- *Input:* Scroll all the way in on the middle of the bed. Drag from (300, 200) to (312, 200), which unpicks one piece. With the button still down, scroll all the way out. Let go without moving the mouse.
- *Right answer:* That one piece goes, and at most the one that's now under the pointer. A drag unpicks what "its path crosses", and this path was 12 pixels long. Scrolling only zooms.
- *What it did:* Letting go unpicked 14 more pieces at once. Quilt fell from 25,105 to 22,969.

**3. After scrolling out, the outline and the story are of a piece that isn't under the pointer.**
- *Input:* Scroll all the way in on the middle of the bed, and point at (300, 200). Scroll all the way out without moving the mouse, and then click.
- *Right answer:* The piece under the pointer is outlined and described, and it's the one that goes. README.md says that "pointing outlines just that one".
- *What it did:* A 5 × 19 beside the starting patch stayed outlined, over 200 pixels from the pointer, and the caption told its story. The click unpicked a 4 × 38 near the bed's top left, which hadn't been outlined before the press. Any move of the mouse puts the outline right.

### For the owner to decide
- **If the button's release never reaches the page, the ripper stays down.** Press on the quilt and right-click, and then move with no button held: 21 pieces went. A browser's menu may swallow the release in this way, as may Ctrl-click on a Mac. This isn't counted as a bug, since the browser here shows no menus, and the release was left out by hand. It's worth a try on a desktop.
- **Just after a kind of block is chosen, the tools' keys don't work,** since the list keeps the focus. Choose *Housetop* and press L for the Light brush. The tool stays Patch, and the kind goes back to *Log cabin*.
- **A short window has almost no bed.** On a touch screen the controls are taller than the first review found, and the bed is 94 pixels wide at 667 by 375, and 33 at 568 by 320. At 320 by 200, which is 1280 by 800 with the browser's zoom at 400%, there's no picture at all.

### What was tried
- **On the built page, in Chromium with a software GPU, in real time:** a double click and a double tap on a patch that lies under the question's buttons, a click outside the question, and extra clicks on the zoom buttons. Pinches whose first finger slips by up to 8 pixels. Enter held on *New quilt*, and B held for 400 repeats. Windows from 1 by 1 to 7680 by 2160, turning a phone, dark mode, and losing the GPU with *Add cloth* open. Refusing to leave twice, and again on a second quilt. Widths from 280 to 1316, for a clipped caption or control. Eight minutes *By itself* at Fast, in which nine quilts were made and the page's heap stayed under 6 MB.
- **On the world alone:** 60 random sessions on all six sketches, with loud prints, strokes, drags and blocks taken out, each of over 300 cuts. Every cut was checked against a separate working of README.md's rules for tone, waste, neighbors and refusals, and the notice's figures against a count of the bed. All agreed, and each quilt was finished.
- **Not tried:** a real GPU, phone or browser menu, and any other browser. README.md's list of what's proved wasn't checked again, as the issue asked.
