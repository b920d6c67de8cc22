// What the browser keeps of finished rounds: the records, the trees where I've lost, and each
// tree's best win and latest loss. Every round has a key to itself, so a refusal costs no other.
import storage

import ./rules/codes { code_of, read_code }
import ./rules/recording { Recorder, Recording }
import ./rules/records { Losses, Records }
import ./rules/species { TreeNumber }

live record_slot = storage.slot("records", Records {})
live loss_slot = storage.slot("losses", Losses {}, shows_notice: false)

pub live records = @record_slot.value

// This includes a round that was too long to keep.
pub fn has_lost_on(tree: TreeNumber) -> Bool { @loss_slot.value.trees.has(tree) }

// Takes note of a round that has just ended. Returns false if the browser refused to store it.
pub fn keep(finished: Recorder) -> Bool {
  (tree, throws) = (finished.round.number, finished.round.throws)
  if finished.round.outcome() == :recovered {
    @record_slot.change(it => it.note_win(tree, throws))
    keep_win(tree, throws, code_of(finished.recording() else return true))
  } else {
    _ = @loss_slot.change(it => it.trees.add(tree))
    Storage.set(:local, loss_key(tree), code_of(finished.recording() else return true))
  }
}

pub fn tree_prefix(tree: TreeNumber) -> Text { "album/{tree}/" }
fn loss_key(tree: TreeNumber) -> Text { "{tree_prefix(tree)}loss" }

// A win's key ends with its throws. Tabs can't lock the storage, but this way a worse win is never
// written over a better one, even if two tabs finish at the same moment.
fn win_key(tree: TreeNumber, throws: Int) -> Text { "{win_prefix(tree)}{throws}" }
fn win_prefix(tree: TreeNumber) -> Text { "{tree_prefix(tree)}win/" }

fn keep_win(tree: TreeNumber, throws: Int, code: Str) -> Bool {
  // A win is stored only if it beats every one that's there.
  claim before store_win(place, count, _) {
    any wins_kept(asked) returned counts {
      asked == place and every other in counts { count < other }
    }
  }

  // A win is removed only once a better one has been stored for that tree.
  claim before forget_win(place, count) {
    store_win(place, throws, code) returned true and throws < count
  }

  rivals = wins_kept(tree)
  if rivals.any(rival => rival <= throws) { return true }
  if not store_win(tree, throws, code) { return false }
  for rival in rivals { forget_win(tree, rival) }
  true
}

fn store_win(tree: TreeNumber, throws: Int, code: Str) -> Bool {
  Storage.set(:local, win_key(tree, throws), code)
}

fn forget_win(tree: TreeNumber, throws: Int) {
  _ = Storage.set(:local, win_key(tree, throws), none)
}

// The throws of each win that's stored for a tree. There's only one, unless two tabs have raced.
fn wins_kept(tree: TreeNumber) -> List<Int> {
  prefix = win_prefix(tree)
  counts = Storage.keys(:local).filter_map(key => key.strip_prefix(prefix)?.to_int())
  counts.filter(throws => recording_at(win_key(tree, throws)) is not none)
}

// What can't be read counts as missing, so that it can be replaced.
fn recording_at(key: Str) -> Recording? { read_code(try Storage.get(:local, key)) }

pub fn best_win(tree: TreeNumber) -> Recording? {
  recording_at(win_key(tree, try wins_kept(tree).min()))
}

pub fn latest_loss(tree: TreeNumber) -> Recording? { recording_at(loss_key(tree)) }
