// What's promised when the regions' record is handed back or started. None of this is built.

part of gainloop

// Whether these are just what `regions` gives, scores and all, and count every accepted reading.
spec fn Controller.has_the_record(self, regions: List<Region>) -> Bool {
  identical(regions, @regions()) and regions.sum(region => region.readings) == @accepted
}

// Whether the record has no readings and no scores.
spec fn Controller.has_a_new_record(self) -> Bool {
  @accepted == 0 and every tally in @tallies { tally.is_empty() }
}
