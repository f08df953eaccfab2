# Notes

## Open questions
- Is the same value, written twice, two competing values? For now it is. The notice is set aside,
  since it may hold two orders or two items that happen to agree.
- May a notice lack a field, or have a list of items? For now it may not. A record has exactly one
  value for each field.
- A spreadsheet may change an exact value such as 007, or run one that starts with =. The spec asks
  for exact values, so they're the default, and guarding them is an option.

## Rules that must always hold
1. A recipe is only accepted if it finds exactly what I marked, in every sample.
2. A notice with a missing anchor or two competing values is set aside, and never guessed at.
3. Each value in my records is an exact span of its notice, and the one that a plain search finds.
4. No notice is lost. Each is either one record or in the review pile, and never both.
5. My samples, my backlog and my earlier results are never changed.
6. A run that was cut short never looks finished.
