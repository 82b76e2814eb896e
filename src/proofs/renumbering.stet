// Why numbering the reference's states afresh doesn't change what it can do or refuse.
// `originals` has the machine's own number for each new one.
part of reference

spec fn is_copy_of(copied: Move, move: Move, originals: [State]) -> Bool {
  copied.label == move.label and originals.get(Int(copied.target)) == move.target
}

spec fn is_renumbered(copies: [Move], moves: [Move], originals: [State]) -> Bool {
  (every copied in copies {
    any move in moves { is_copy_of(copied, move, originals) }
  })
    and every move in moves {
      any copied in copies { is_copy_of(copied, move, originals) }
    }
}

spec fn is_copy(copied: Behavior, whole: Behavior, originals: [State]) -> Bool {
  originals.get(Int(copied.start)) == whole.start and every state: State {
    if originals.get(Int(state)) is some(original) {
      is_renumbered(copied.moves_from(state), whole.moves_from(original), originals)
    }
  }
}

proof fn original_follows(copied: Behavior, whole: Behavior, originals: [State], run: Run) {
  require is_copy(copied, whole, originals), copied.has_run(run)
  claim originals.get(Int(copied.end_of(run))) is some(original)
    and whole.can_reach(run.history(), original)

  if run is :then(earlier, _) {
    original_follows(copied, whole, originals, earlier)
    source = originals[Int(copied.end_of(earlier))]
    prove every move in whole.moves_from(source) {
      whole.can_reach(Run.then(earlier, move).history(), move.target)
    } by {
      reaches_target(whole, earlier.history(), source, move)
    }
  }
}

proof fn copy_follows(copied: Behavior, whole: Behavior, originals: [State], run: Run) {
  require is_copy(copied, whole, originals), whole.has_run(run)
  claim any state: State {
    originals.get(Int(state)) == whole.end_of(run) and copied.can_reach(run.history(), state)
  }

  if run is :then(earlier, _) {
    copy_follows(copied, whole, originals, earlier)
    prove every source: State {
      every move in copied.moves_from(source) {
        if copied.can_reach(earlier.history(), source) {
          copied.can_reach(Run.then(earlier, move).history(), move.target)
        }
      }
    } by {
      reaches_target(copied, earlier.history(), source, move)
    }
  }
}

proof fn copy_is_alike(copied: Behavior, whole: Behavior, originals: [State]) {
  require is_copy(copied, whole, originals)
  claim copied.is_like(whole)

  prove every run: Run {
    if copied.has_run(run) {
      originals.get(Int(copied.end_of(run))) is some(original)
        and whole.can_reach(run.history(), original)
    }
  } by {
    original_follows(copied, whole, originals, run)
  }

  prove every run: Run {
    if whole.has_run(run) {
      any state: State {
        originals.get(Int(state)) == whole.end_of(run) and copied.can_reach(run.history(), state)
      }
    }
  } by {
    copy_follows(copied, whole, originals, run)
  }
}
