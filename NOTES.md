# Notes

## Open questions about the spec
- **What are a legend's "band counts"?** They're taken to be how many regions each band has. All the
  legends that are offered have the same number of bands, which the editor chooses.
- **Does a region's value or its printed figure decide its band?** The figure does, since that's
  what a reader sees. A rent of 999.60 that's printed as 1,000 is in the band that starts at 1,000.
- **What if a required boundary has more digits than the figures,** as an average often does? It's
  kept and printed exactly, and not rounded to the figures' precision.
- **What if the rules can't all be kept,** as when a required boundary is above every figure? The
  command offers no legend and says why. It never drops a boundary or a band by itself.

## Rules that must always hold
1. Every region with a known value is in exactly one band.
2. No band is empty.
3. A region's printed figure never contradicts its band's label.
4. A missing value is never shown as zero or given a band, and a zero is never shown as missing.
5. Every boundary that I require is in every legend, exactly as I gave it.
6. I'm told of every region whose color depends on which legend I choose, and of no other.
