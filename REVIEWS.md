# Reviews

## 2027-01-07, of 11e4f72

**No bug found.**

### For the owner to decide
1. **Should `--out` refuse the file that `--pens` names?** `--seed 11 --pens box.txt --out box.txt` exits with 0, and the drawing replaces the list of markers without a warning. It's what was asked for, but one slip of the hand loses a list that was typed in.
2. **Should a white marker be given to a noun?** With `#ffffff white`, `#00b0f0 cyan`, `#f0209a magenta` and `#ffe000 yellow`, `--seed 11` paints the witch in white alone, so neither she nor her smear would have any color on white paper. The umbrella, in white and magenta, would look like the pig, in magenta. That follows the rule for sharing out markers. README.md warns of similar markers, but not of one that's like the paper.

The other gaps that README.md and NOTES.md name are ones that the owner has already accepted: buried bits, a line that ends on a neighbor, a route that crosses a stain, and a chosen subject that shares a hue.

### What was tried
- 11,360 runs of the built program, with random depths, seeds and subjects. All finished, the slowest in 2.3 s on a busy machine.
- The plans of 332,000 drawings: every seed that the program picks by itself at `-n 0` to `-n 2`, and 3,000 or more at each other depth. None panicked, and no route ran over a German word on the street or came within 10 mm of the paper's sides.
- Every check of a page in src/page.tests, on 6,340 new pages at every depth, half of them with a chosen subject. On 1,000 more, some of each of the main verb's bits shows.
- 250 runs with both `--subject` and `--pens`, against a separate model of the two tickets: the English line, who gets which marker, `--list`, and each layer's label, color and strokes. They had many ties, and names with XML's special characters, emoji and right-to-left letters. The 16 given cases pass too.
- Files of markers that are empty, cut short, in UTF-16 or Latin-1, reached by a link or a pipe, 300,000 lines long, or the program's own SVG. Misspelled subjects, and seeds and depths out of range.
- Saving through a link, to a pipe, to a missing folder, and from four runs at once. A save that fails partway leaves the old file whole.
- The dictionary and its endings were read through, and two rendered pages were looked at. Nothing was plotted, and no German speaker took part.
