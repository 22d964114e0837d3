# Notes

## Open questions
- **May a cutter be ground further than it needs, to reach a smaller job?** The spec doesn't say. For now a regrind is expected to take off the product's usual loss and no more, so a cutter whose next size falls between two jobs' ranges is listed for replacement.
- **Do new cutters take time to arrive?** The spec has no state for a cutter that's on order. For now the maker is taken to supply them from its own shelves, on the day.

## Rules that must always hold
1. A cutter's diameter never increases.
2. A cutter is never issued to a job outside its size range.
3. A regrind is recommended only when some active job could use the result.
4. Every cutter supplied is in stock, in use, away or scrapped, and only one of those.
5. A plan never counts on one cutter twice.
6. No workshop sees or changes another's tools, jobs or costs.
