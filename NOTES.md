# Notes

## Open questions about the spec
- **What counts as survival?** The spec doesn't say. Here it's at least one newt alive at the end.
  Newts have no sex or age, so one newt can restock a pond, which flatters very small populations.
- **What is an option?** The spec speaks of money for "a pond or two". Here it's digging nothing,
  one site or, on request, two. Every site is taken to cost the same.

## Rules that must always hold
1. No pond ever holds a negative number of newts, or more than it has room for.
2. Migration never changes the total number of newts.
3. Each run exactly matches the plain version with the same random stream, whichever runs are beside
   it.
4. Births, deaths and moves happen at the rates that README.md gives.
5. No survival estimate is shown without its uncertainty, and options that are too close to call
   look that way.
6. The same reserve, settings and seed give the same report, on any number of cores.
