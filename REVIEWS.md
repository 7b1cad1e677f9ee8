# Reviews

## 2027-01-08, of 536f581
Two bugs were found, and both make the ripper take a piece that wasn't picked. That can't be undone, since the spot then refuses that remnant. Nothing was found wrong in the cutting, the figures or the rule about neighbors.

Places are in centimeters from the bed's top left corner, and the window is 1280 by 800.

### Bugs
**1. A double click on Cancel unpicks a piece.**
- *Input:* Finish a quilt, and pause. Pick Unpick, tap a starting patch, and double-click *Cancel*.
- *Right answer:* The quilt is as it was. README.md says that "canceling changes nothing".
- *What it did:* The question closed, and the piece that lay behind the button was unpicked. Quilt fell from 25,200 to 25,116.
- Other dialogs do it too. With Unpick in hand, a double click on *Keep this one* under *New quilt* took Quilt from 25,200 to 25,182, and turned off *By itself*. With Patch in hand, one on *Strip the bed* started a block, though that dialog says that nothing is sewn until you tap a starting patch.

**2. Near a seam, the ripper takes the piece beside the one that was tapped.**
- *Input:* Start a bare bed with no cloth, and pause. Add two remnants of 10 by 10 in linen of the middle tone, the first madder and the second indigo. Tap (104, 22) and then (95, 22), and play until both patches have landed. Pick Unpick, and zoom all the way in on their seam. Halfway down it, tap the blue patch about 10 pixels from the red, at (99.75, 22). Answer *Just this piece*.
- *Right answer:* The blue patch goes. README.md says that "a tap unpicks the piece under it", and the pixel under the finger is blue.
- *What it did:* The red patch went, and the blue one stayed.
- A piece is seen up to 0.6 cm from where it can be picked, which is about 19 pixels at full zoom. Worked out from the drawing's formula, about 8% of a finished quilt shows one piece and picks another, or none. In twenty hearts, 14 of the 218 pieces that are 1 cm broad would be missed by a tap on their very middle. A mouse shows the outline first, but a finger gets no warning.

### For the owner to decide
These look deliberate, or README.md names them.
- **Loud darks give a light ground, with no notice.** On the heart sketch, make up 25 remnants of 44 by 30 in the darkest fish, and 25 in linen of tone 6 (of 0 to 8), and tap (90, 70). Of the dark ground, 39% is sewn in light linen, while 21,089 cm² of darks are left in the bag. The notice never shows, since it counts fish as dark. With leopard spots it's 6%, and with linen none.
- **A dealt bag can also give the wrong tone with no notice.** In quilts made *By itself* from *Barely enough*, that averages under 1% of the bed. The worst of those tried was 4%, on Furrows.
- **A tap on a sewn piece doesn't keep the quilt.** Let the opening quilt finish, tap a piece with Patch, and turn *By itself* back on. The quilt is cleared 20 seconds later. README.md reads as if any tap on the bed keeps it. Yet pressing B there does keep it, though no block starts.
- **Pointing tells no story while the bag is empty,** since the caption asks for cloth. README.md gives no such exception.
- **On a phone held sideways** (667 by 375), the two bars leave a bed that's about 125 pixels wide.

### What was tried
- **On the page, in Chromium with a software GPU:** cases 1, 3 and 4 of the ticket on neighbors, and the second half of case 2. Double clicks on the bed and in dialogs. With the ripper, a drag let go off the canvas, a right click, a two-finger tap, a pinch and a canceled touch. Four sizes of window. A bag of 200 more armfuls, whose quilt was ripped along 24 rows and sewn again, three times over.
- **On the world alone:** 300 random sessions of taps, strokes, made-up cloth, unpicking and taking out blocks. The cloth that's drawn added up at every step, each quilt was finished, and each block was still a rectangle. And 360 quilts made *By itself*, 60 on each sketch, none of which needed more than *Barely enough*.
- **Not tried:** a real GPU or phone, and any other browser.
