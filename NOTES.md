# Notes

## Open questions about the spec
- **Must a table's shape come from a chosen times table, or only its area?** We took the stricter
  reading, so that every label in the key is a fact that the class is learning. With only the 12
  times table, a 12 is set out as 12 × 1 and never as 3 × 4. A pupil may still try any rectangle,
  and the answer is the only one among all of them.
- **Is the grade a total, or a rate?** We grade by eliminations per table, so a large room of
  obvious tables is long, but still easy.

## Rules that must always hold
1. The tables in the key cover every floor square exactly once, and never a pillar or a wall.
2. Every table holds exactly one number, which is its area.
3. The key is the only answer, so a pupil who follows the rules is never marked wrong.
4. Every table is a fact from the times tables that the teacher chose, and the key labels it so.
5. Every room has a pillar, an alcove and a pinwheel.
6. The puzzle is as hard as the teacher asked for.
7. The worksheet shows the same puzzle as its key, and gives none of the answer away.
