# Notes

## Open questions
- **Which files do the scanners make?** The spec says only "page images". PNG and binary PBM, PGM and
  PPM are read. A PDF, TIFF or JPEG has to be converted first.
- **Is a signature that runs out of its box a change?** Here it is: the part outside is reported, since
  the same stroke could strike out a word.
- **Should an empty signature box fail the run?** Here it's reported, and doesn't affect the verdict.

## Rules that must always hold
1. Ink that was added and ink that was removed are both reported.
2. Ink in a signature box never excuses a change outside it.
3. A page that can't be aligned is never called unchanged.
4. Identical pages give exactly zero differences.
5. A contract is called unchanged only if every one of its pages was compared and found unchanged.
6. Scanner wobble alone isn't reported as a change.
