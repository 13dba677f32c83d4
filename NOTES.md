# Notes

## Open questions
None so far.

## Rules that must always hold
1. Every time that's printed is within my tolerance of the model, computed directly.
2. Every day that I ask for appears once, in order. A day without a sunrise is marked, and no other
   day is.
3. The wheels always agree with ordinary integer addition, negative differences included.
4. If I follow the printed instructions on a fresh engine, I get exactly the printed table.
5. I seldom have to reset the wheels.
6. A century at a dozen latitudes takes seconds.
