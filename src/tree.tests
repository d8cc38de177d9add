// Trees are tested in border.tests. This is for what those tests can't see.

// A call's time goes on the boxes that it opens. Unlike that time, this is the same on every run.
pub fn boxes_opened(tree: Tree, probe: Probe) -> Int {
  tree.stretches.count(stretch => probe.may_touch(stretch.bounds))
}
