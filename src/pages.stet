// Cuts the rebuilds of many files into pages.
import ./catalog { Catalog, FileId, Run }
import ./survey { Survey }

// A list of the `wanted` files that aren't stored. Those in `first` come first, and otherwise
// they're in order of id.
pub data Listing { wanted: Set<FileId>, first: Set<FileId> = Set() }

pub data Plan { file: FileId, steps: List<Run> }

// If there are more, `next` is the `after` that asks for them.
pub data Page { plans: List<Plan>, next: FileId? }

// Files can share long recipes, so their steps can add up to far more than the catalog holds. A
// page ends with the file that brings its steps' inputs and outputs up to `most_links`.
pub fn Listing.page(self, survey: Survey, after: FileId?, most_links: Int = 10_000) -> Page {
  require most_links > 0
  claim @is_page(survey.catalog, after, result)
  claim every plan in result.plans { survey.catalog.is_rebuilt_by(plan.steps, plan.file) }

  due = @due_after(survey.catalog, after)
  var plans = List<Plan>(), links = 0
  while plans.size < due.size and links < most_links {
    file = due[plans.size]
    steps = survey.steps_for(file) else panic("a wanted file is always recoverable")
    links += steps.sum(step => step.inputs.size + step.outputs.size)
    plans.push(Plan { file, steps })
  }

  Page { next: if plans.size < due.size { due[plans.size - 1] } else { none }, plans }
}

fn Listing.due_after(self, catalog: Catalog, after: FileId?) -> List<FileId> {
  claim every file: FileId { result.has(file) == @is_due(catalog, after, file) }
  claim every i in 0..result.size, j in i + 1..result.size { @precedes(result[i], result[j]) }

  @wanted.keys()
    .filter(
      file => catalog.discarded.has(file) and (after is not some(last) or @rank(last) < @rank(file))
    )
    .sorted_by(file => @rank(file))
}

fn Listing.rank(self, file: FileId) -> (Bool, FileId) { (not @first.has(file), file) }

// ## What the pages add up to

spec fn Listing.precedes(self, a: FileId, b: FileId) -> Bool {
  if @first.has(a) == @first.has(b) { a < b } else { @first.has(a) }
}

spec fn Listing.is_due(self, catalog: Catalog, after: FileId?, file: FileId) -> Bool {
  @wanted.has(file)
    and catalog.discarded.has(file)
    and if after is some(last) { @precedes(last, file) }
}

// The page has, in order, the files that are due and that it doesn't leave to a later page. It
// leaves none unless it has one itself, so the pages come to an end.
pub spec fn Listing.is_page(self, catalog: Catalog, after: FileId?, page: Page) -> Bool {
  (every i in 0..page.plans.size, j in i + 1..page.plans.size {
    @precedes(page.plans[i].file, page.plans[j].file)
  })
    and (every file: FileId {
      page.has(file) == (@is_due(catalog, after, file) and not @is_left(catalog, page, file))
    })
    and if page.next is some(last) { page.has(last) }
}

spec fn Page.has(self, file: FileId) -> Bool {
  any plan in @plans { plan.file == file }
}

spec fn Listing.is_left(self, catalog: Catalog, page: Page, file: FileId) -> Bool {
  page.next is not none and @is_due(catalog, page.next, file)
}

// Each page was asked for by the `next` of the one before, until one had none.
pub spec fn Listing.are_pages(self, catalog: Catalog, after: FileId?, pages: [Page]) -> Bool {
  page = pages.first() else return false
  @is_page(catalog, after, page)
    and if page.next is none { pages.size == 1 } else { @are_pages(catalog, page.next, pages[1..]) }
}

spec fn times_listed(pages: [Page], file: FileId) -> Int {
  pages.sum(page => page.plans.count(plan => plan.file == file))
}

// Across the pages, each wanted file that isn't stored comes once, and no other file comes at all.
pub proof fn each_comes_once(listing: Listing, catalog: Catalog, pages: [Page], file: FileId) {
  require listing.are_pages(catalog, none, pages)
  claim times_listed(pages, file)
    == if listing.wanted.has(file) and catalog.discarded.has(file) { 1 } else { 0 }

  rest_comes_once(listing, catalog, none, pages, file)
}

proof fn rest_comes_once(
  listing: Listing,
  catalog: Catalog,
  after: FileId?,
  pages: [Page],
  file: FileId,
) {
  require listing.are_pages(catalog, after, pages)
  claim times_listed(pages, file) == if listing.is_due(catalog, after, file) { 1 } else { 0 }

  page = pages[0]
  if page.next is not none {
    rest_comes_once(listing, catalog, page.next, pages[1..], file)
  }
}
