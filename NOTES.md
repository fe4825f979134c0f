# Notes

## Open questions
SPEC.md is a brief, so these were decided here. The owner may want another answer.

1. **Do elements just outside the region count toward a node's value?** Yes, if they have the same
   part and material. Otherwise the stress at a node would change with where the cut was made.
2. **What is a node's value if only some of its elements have results?** It has none. An average of
   the others would look like any other value, and could hide a peak.
3. **What is "overall severity"?** The von Mises stress. It has no sign, so it doesn't tell a
   tooth's tension side from its compression side. The model keeps all six components for that.

## Rules that must always hold
1. Load cases are combined, and nodes averaged, component by component. Severity comes last.
2. A value is never averaged across different parts or materials.
3. A missing result is never treated as zero. Whatever depends on it is missing too, and I'm told.
4. Every node and element that I get still has its original number.
5. The outer faces are exactly those that no other element of the region shares.
6. No place that's left off the list is more highly stressed than one that's on it.
7. My result file is never overwritten, and a failed run never leaves half a model.
