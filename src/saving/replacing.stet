// Replaces the files of a book's volumes all together, or not at all.
part of saving

// One volume's file. `given` is the name that she knows, and `name` is where that leads if it's a
// link. `new` and `backup` are hidden files beside `name`.
data Draft { given: Text, name: Text, new: Text, backup: Text, has_old: Bool }

// No old file is touched until every new one, and a backup of every old one, has been written.
fn replace_all(names: [Text], files: [List<u8>]) fails NotSaved | io.Error {
  require names.size == files.size

  drafts = plan(names)
  stage_all(drafts, files)
  rename_all(drafts)
  discard(drafts)
}

fn plan(names: [Text]) -> List<Draft> {
  run = codec.hex(Random.bytes(8))
  var drafts = List<Draft>(), seen = Set<Text>()
  for at, given in names {
    has_old = io.exists(path(given))
    name = if has_old { io.real_path(path(given)) } else { copy given }
    if not seen.add(name) {
      fail NotSaved { message: "{given} is the same file as an earlier volume" }
    }

    hidden = "{folder_of(name)}.paginate-{run}-{at + 1}"
    drafts.push(Draft { given, name, new: "{hidden}.new", backup: "{hidden}.old", has_old })
  }

  drafts
}

fn stage_all(drafts: [Draft], files: [List<u8>]) {
  for at, draft in drafts {
    stage(draft, files[at]) catch e {
      discard(drafts)
      fail draft.error(e)
    }
  }
}

fn stage(draft: Draft, bytes: [u8]) {
  file = path(draft.name)
  io.stage(file, bytes, at: path(draft.new))
  if draft.has_old {
    _ = io.open_to_write(file)  // A rename would replace even a file that she has protected.
    io.stage(file, io.read(file), at: path(draft.backup))
  }
}

fn rename_all(drafts: [Draft]) {
  for at, draft in drafts {
    io.rename(path(draft.new), path(draft.name)) catch e {
      // A rename that failed may still have moved its file, so it's undone with those before it.
      stuck = undo(drafts[..at + 1])
      discard(drafts[at + 1..])
      fail NotSaved { message: "{draft.error(e)}" + stuck.map(each => each.warning()).join("") }
    }
  }
}

// A failure gives the name that she knows, and not that of a hidden file.
fn Draft.error(self, cause: io.Error) -> io.Error { io.error(path(@given), cause.reason) }

// A file that couldn't be put back. It keeps its hidden files, which may have her old pages.
data Stuck { draft: Draft, cause: io.Error }

fn Stuck.warning(self) -> Text {
  warning = "\nand {@draft.name} couldn't be put back as it was: {@cause}"
  if @draft.has_old { "{warning}\nIts old pages are there, or in {@draft.backup}" } else { warning }
}

fn undo(drafts: [Draft]) -> List<Stuck> {
  var stuck = List<Stuck>()
  for draft in drafts {
    restore(draft) catch cause {
      stuck.push(Stuck { draft, cause })
      continue
    }

    discard([draft])
  }

  stuck
}

fn restore(draft: Draft) {
  if io.exists(path(draft.new)) { return }  // It was never moved.
  if draft.has_old {
    io.rename(path(draft.backup), path(draft.name))
  } else {
    io.remove(path(draft.name))
  }
}

// A hidden file that can't be removed does no harm to her volumes.
fn discard(drafts: [Draft]) {
  for draft in drafts {
    io.remove(path(draft.new), durable: false) catch _ {}
    io.remove(path(draft.backup), durable: false) catch _ {}
  }
}
