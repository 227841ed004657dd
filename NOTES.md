# Notes

## Open questions about the spec
- **What shape is a survey?** Taken to be a rectangle on a metric grid such as UTM, with sensor lines
  that run east-west and source lines that run north-south. Lines at another bearing aren't offered.
- **What is "thin" coverage?** Taken to be coverage below what the same cell would get with no
  obstacles. Every survey tapers off at its edges, and that doesn't attract stations.
- **May a station move out of the survey's rectangle?** Taken as no, since the permit may end there.
- **Is the edge of a forbidden area forbidden?** Taken as yes, which is the safer reading.

## Rules that must always hold
1. The cell counts add up exactly to the number of source and sensor pairs within range.
2. Each pair is counted in the cell that lies halfway between where its two stations really stand.
3. No station stands in a forbidden area, or outside the survey.
4. No station moves farther than allowed, and one that isn't blocked doesn't move at all.
5. A moved station keeps its number, and no two stations share one.
6. A dropped station is listed, and has no coordinates that the crew could stake by mistake.
7. The map is true to its stated scale.
