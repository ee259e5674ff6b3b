// What a helper may write. A path leaves out the choices that can't change its bytes.
import ./mask { Mask }
import ./program { Block }

// `from_branches` has, for each branch that may return, the bytes that may be written from there
// until the call ends. The key is where the branch starts in the file.
pub data Writes { all: Mask, from_branches: Map<Size, Mask> }

// `noted` has the bytes that the body's calls and stores write, by where they start in the file.
pub fn Writes.of(body: Block, noted: Map<Size, Mask>) -> Writes {
  var from_branches = Map<Size, Mask>()
  all = walk_back(body, Mask.empty(), noted, edit from_branches)
  Writes { all, from_branches }
}

// Returns the bytes that the block may write. `after` has those that may be written after it.
fn walk_back(
  block: Block,
  after: Mask,
  noted: Map<Size, Mask>,
  edit found: Map<Size, Mask>,
) -> Mask {
  var written = Mask.empty(), later = if block.returns { Mask.empty() } else { after }
  for statement in reverse block.statements {
    var here = Mask.empty()
    match statement.action {
      :assign(to, _) | :clear(to) | :transfer(to, _) => here = Mask.of(to)
      :inlined(_) | :clear_declared(_) =>
        here = noted.get(statement.source.start) else panic("each statement has run")
      :branch(arms) => for arm in arms {
        here = here.union(walk_back(arm.body, later, noted, edit found))
      }
      :declare(_) | :receive(_) | :send(_, _) => continue
      :call(_, _) => panic("a helper's own calls are written out first")
    }

    written = written.union(here)
    later = later.union(here)
    if statement.action.may_return() { found[statement.source.start] = later }
  }

  written
}
