// The ways in which a store can be found damaged. No run leaves it in one, wherever that run is
// killed, so damage is reported and never mended.
import ./records { FileId, Record, Txn, VersionId }

pub type Damage =
  | unreadable(path: Text, reason: Text)
  | no_counter
  | no_number_left
  | counter_behind(FileId, Txn)
  // A list names the version, but it's gone and nothing newer has replaced it. A read that started
  // again would only be led back to it.
  | lost_version(VersionId)
  // The two sides of a membership still differ after round 2.
  | disagreement(record: Record, mirror: Record)
  // A closed file has a member, and not because it changed during the read.
  | closed_with_members(FileId)
  // A file had the transaction's versions before they were placed, or they changed afterward.
  | interference(FileId, Txn)
  // Settling can neither finish the transaction nor undo it.
  | unsettleable(Txn)
  // Nothing deletes a file, so this one is away, and may have a commit that a reader has seen.
  | missing_file(FileId, Txn)
  // An earlier run's transaction is unfinished just after settling.
  | still_unsettled

pub Damage is Shown {
  fn text(self) -> Text { "the store is damaged: {@details()}" }
}

fn Damage.details(self) -> Text {
  match self {
    :unreadable(path, reason) => "{path}: {reason}"
    :no_counter => "it has records but no counter.json"
    :no_number_left => "counter.json has no number left"
    :counter_behind(file, txn) => "{file} has t{txn}, which counter.json hasn't reached"
    :lost_version(id) => "{id.record} has lost its version t{id.txn}"
    :disagreement(record, mirror) => "{record} and {mirror} disagree"
    :closed_with_members(file) => "{file} is closed, but its list isn't empty"
    :interference(file, txn) => "something else has written t{txn} in {file}"
    :unsettleable(txn) => "t{txn} is committed in one file and missing from another"
    :missing_file(file, txn) => "{file} has no file, but t{txn} was placed there"
    :still_unsettled => "a file was put back while it was being settled"
  }
}
