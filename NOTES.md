# Notes

## Open questions about the spec
- **Do March 3, 2026 and March 3, 2027 "look the same" when only the month and day are wanted?**
  Writing "March 3" would share a month and a day whose year differs, which the spec forbids. So
  "the chosen precision" is taken to be the smallest field wanted. Ends that differ in a larger
  field are a range, and that field is added: "March 3, 2026 – March 3, 2027".
- **Are times of day included?** The spec speaks of a shared day, which only a range of times can
  have. So hours, minutes and seconds are included. Time zones, eras, quarters and weeks aren't.

## Rules that must always hold
1. A range writes a field only once if that field and every larger one agree at both ends, and
   never otherwise.
2. Two ends that agree down to the smallest field wanted are written as one date.
3. Every field that I ask for is written, or else I get an error.
4. A year that I ask for is left out only if I said what today is, and both ends are in that year.
5. A range never hides how its ends differ: a year-long event can't read like a one-day one.
