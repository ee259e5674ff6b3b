// What a helper may write. A path leaves out the choices that can't change its bytes.
import ./mask { Mask }
import ./program { Block }

pub fn written_by(body: Block) -> Mask {
  var unused = Map<Size, Mask>()
  walk_back(body, Mask.empty(), edit unused)
}

// Returns, for each branch that may return, the bytes that may be written from there until the call
// ends. The key is where the branch starts in the file.
pub fn written_from_branches(body: Block) -> Map<Size, Mask> {
  var found = Map<Size, Mask>()
  if body.may_return { _ = walk_back(body, Mask.empty(), edit found) }
  found
}

// Returns the bytes that the block may write. `after` has those that may be written after it.
fn walk_back(block: Block, after: Mask, edit found: Map<Size, Mask>) -> Mask {
  var written = Mask.empty(), later = if block.returns { Mask.empty() } else { after }
  for statement in reverse block.statements {
    var here = Mask.empty()
    match statement.action {
      :assign(to, _) | :clear(to) | :transfer(to, _) => here = Mask.of(to)
      :inlined(_, by_call) => here = by_call
      :branch(arms) => for arm in arms { here = here.union(walk_back(arm.body, later, edit found)) }
      :declare(_) | :receive(_) | :send(_, _) => continue
      :call(_, _) => panic("a helper's own calls are written out first")
    }

    written = written.union(here)
    later = later.union(here)
    if statement.action.may_return() { found[statement.source.start] = later }
  }

  written
}
