# Reviews

The owner has since settled the three questions below, and README.md has the answers.

## 2027-01-07, of 11e4f72

**No bug found.**

### For the owner to decide
1. **Should `--out` refuse the file that `--pens` names?** `--seed 11 --pens box.txt --out box.txt` exits with 0, and the drawing replaces the list of markers without a warning. It's what was asked for, but one slip of the hand loses a list that was typed in.
2. **Should a white marker be given to a noun?** With `#ffffff white`, `#00b0f0 cyan`, `#f0209a magenta` and `#ffe000 yellow`, `--seed 11` paints the witch in white alone, so neither she nor her smear would have any color on white paper. The umbrella, in white and magenta, would look like the pig, in magenta. That follows the rule for sharing out markers. README.md warns of similar markers, but not of one that's like the paper.

The other gaps that README.md and NOTES.md name are ones that the owner has already accepted: buried bits, a line that ends on a neighbor, a route that crosses a stain, and a chosen subject that shares a hue.

### What was tried
- 11,360 runs of the built program, with random depths, seeds and subjects. All finished, the slowest in 2.3 s on a busy machine.
- The plans of 332,000 drawings: every seed that the program picks by itself at `-n 0` to `-n 2`, and 3,000 or more at each other depth. None panicked, and no route ran over a German word on the street or came within 10 mm of the paper's sides.
- Every check of a page in src/page.tests, on 6,340 new pages at every depth, half of them with a chosen subject. On 1,000 more, some of each of the main verb's bits shows.
- 250 runs with both `--subject` and `--pens`, against a separate model of the two tickets: the English line, who gets which marker, `--list`, and each layer's label, color and strokes. They had many ties, and names with XML's special characters, emoji and right-to-left letters. The 16 given cases pass too.
- Files of markers that are empty, cut short, in UTF-16 or Latin-1, reached by a link or a pipe, 300,000 lines long, or the program's own SVG. Misspelled subjects, and seeds and depths out of range.
- Saving through a link, to a pipe, to a missing folder, and from four runs at once. A save that fails partway leaves the old file whole.
- The dictionary and its endings were read through, and two rendered pages were looked at. Nothing was plotted, and no German speaker took part.

## 2027-01-07, of 9b11f85

**No bug found.** This review looked where the one above didn't. That one's two questions are still open.

### For the owner to decide
1. **Should the number of marker strokes on one spot be limited, or warned of?** With `-n 10 -s 3`, up to 18 strokes cross one spot. With the seven markers red `#e02020`, orange `#ff8800`, yellow `#ffe000`, green `#20a040`, blue `#2060e0`, violet `#8030c0` and sky `#40b8f0`, it's 31, and over 100 cm² get ten or more. On a screen the lower lanes are then close to black, and thin paper might soak through. `--seed 11` has at most 10, or 18 with README.md's four markers. No rule sets a limit, and README.md says only that mixes are darker. Try a deep drawing on scrap paper first.

### What was tried
- The saved SVGs of 2,399 runs, at every depth, with seeds from the whole 64-bit range, and a third of them with `--pens`. Each is well-formed XML, has no empty layer and has one long gray line for each verb. No ink comes within 7 mm of the paper's edge.
- Those same runs are byte for byte as in a build from before `--subject`, or for a third of them, from before `--pens`. 40 runs without a seed were made again exactly from the seed that they printed, in another locale and on one core.
- The plans of 142,000 drawings, at every depth. No route ran over the English, the title, a sound word, a star or any word in the heap. None touched the paint of a noun outside its clause, or ended away from the heap, and no heap overlapped a noun.
- In four of those plans, a loop in the lane grazes the top of a noun that its verb hits only later, for 3 mm at most. `-n 8 -s 21` does so at the ladder. That's the gap that README.md names, of a route crossing a noun's own wash.
- Every Unicode character in a marker's name. Each one that's accepted comes out the same in the layer's label and in `--list`. The only ones refused beyond NOTES.md's list are U+10FE80 to U+10FEFF, which are for private use. Also 25 odd lines, with signs in the hex digits, stray white space, or a comment.
- Repeated, empty and oddly written options, and `-` as a file. Saving to a folder, to a very long name, to a name that isn't UTF-8, and to /dev/stdout with `--list`. A full or closed standard output gives exit 1, and a replaced file keeps its permissions.
- Four whole pages and three close-ups were looked at, up to `-n 10` with mixes. Nothing was plotted, and no German speaker took part.
