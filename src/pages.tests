import ./model { SmallCatalog, SmallId, catalog_of, run }

fn all_pages(listing: Listing, facts: Catalog, most_links: Int) -> List<List<FileId>> {
  survey = Survey.of(facts)
  var pages = List<List<FileId>>(), after: FileId? = none
  loop {
    page = listing.page(survey, after, most_links)
    pages.push(page.plans.map(plan => plan.file))
    after = page.next
    if after is none { return pages }
  }
}

test "a page ends with the file that fills it, and the last isn't empty" {
  facts = catalog_of([run(10, [1], [2, 3, 4, 5])], discarded: [2, 3, 4, 5])
  listing = Listing { wanted: Set.of([5, 4, 3, 2, 1]), first: Set.of([1, 4]) }
  expect all_pages(listing, facts, 5) == [[4], [2], [3], [5]]
  expect all_pages(listing, facts, 6) == [[4, 2], [3, 5]]
  expect all_pages(listing, facts, 20) == [[4, 2, 3, 5]]
  expect all_pages(Listing { wanted: Set.of([1]) }, facts, 5) == [[]]
}

test "the pages of a safe catalog have each discarded file that's wanted" (
  small: SmallCatalog,
  first: List<SmallId>,
  extra_links: SmallId,
) {
  facts = model.made_safe(model.build(small))
  listing = Listing { wanted: facts.wanted, first: Set.of(model.widened(first)) }
  listed = all_pages(listing, facts, 1 + extra_links).flat_map(page => copy page)
  expect listed.sorted() == facts.wanted.intersection(facts.discarded).keys().sorted()
}
