import ./model { SmallCatalog, SmallId }

test "a file is indispensable just when discarding it alone would lose it and a wanted file" (
  small: SmallCatalog,
  selected: List<SmallId>,
) {
  facts = model.made_safe(model.build(small))
  files = Set.of(model.widened(selected)).difference(facts.discarded)
  indispensable = Trial.new(facts, files.keys()).find_indispensable(files)
  for file in files {
    lost = model.lost_files(facts.runs, facts.discarded.keys() + [file])
    expect indispensable.has(file) == (lost.has(file) and lost.any(each => facts.wanted.has(each)))

    // A file that's wanted itself is its own reason.
    if lost.has(file) and facts.wanted.has(file) { expect indispensable[file] == file }
  }
}
