// The JSON that clients are sent.
import codec
import json { Json }
import ./fork_list
import ./judging { Refusal }
import ./settling { Standing }
import ./state { AuditLog, Fork, Pin, State, Upload, UploadKey }

pub type PageSize = Int where 1 <= it <= 200

pub data PinView is Json { size: Int, root: Text, signature: Text, upload: Int, pinned_at: Moment }

pub fn PinView.of(pin: Pin) -> PinView {
  PinView {
    size: pin.head.size,
    root: codec.hex(pin.head.root),
    signature: codec.hex(pin.signature),
    upload: pin.upload,
    pinned_at: pin.pinned_at,
  }
}

pub data LogView {
  name: Text,
  public_key: Text,
  public_segments: Bool,
  head: PinView?,
  uploads: Int,
  rewinds: Int,
  forks: Int,
}

pub LogView is Json { writes_null = true }

pub fn LogView.of(state: State, name: Str, log: AuditLog) -> LogView {
  LogView {
    name,
    public_key: codec.hex(log.public_key),
    public_segments: log.has_public_segments,
    head: log.pin.map(pin => PinView.of(pin)),
    uploads: state.uploads.count_under(name),
    rewinds: state.uploads.count_by(it => it.rewind, name),
    forks: fork_list.count(state, name),
  }
}

pub data ForkView {
  number: Int,
  size: Int,
  root: Text,
  signature: Text,
  found_at: Moment,
  upload: Int?,
}

pub ForkView is Json { writes_null = true }

// Up to `limit` of a log's forks, starting with the one after number `last`.
pub fn ForkView.after(state: State, name: Str, last: Size, limit: Size) -> List<ForkView> {
  forks = fork_list.after(state, name, last, limit)
  List.filled_by(forks.size, at => ForkView.of(last + at + 1, forks[at]))
}

fn ForkView.of(number: Int, fork: Fork) -> ForkView {
  ForkView {
    number,
    size: fork.head.size,
    root: codec.hex(fork.head.root),
    signature: codec.hex(fork.signature),
    found_at: fork.found_at,
    upload: fork.upload,
  }
}

pub data HeadView { size: Int, root: Text }
pub data SegmentView { records: Int, bytes: Int, sha256: Text }

pub data UploadView {
  number: Int,
  accepted: Bool,
  rewind: Bool,
  reason: Refusal?,
  standing: Standing?,
  size: Int,
  root: Text,
  signature: Text,
  proof: List<Text>,
  segment: SegmentView,
  pinned_before: HeadView?,
  received_at: Moment,
}

pub UploadView is Json { writes_null = true }

// A record, with the standing that its head has now.
pub fn UploadView.at(state: State, key: UploadKey, upload: Upload) -> UploadView {
  (name, number) = key
  if not upload.is_signed() { return UploadView.of(number, upload, none) }
  is_listed = fork_list.number_of(state, name, upload.head) is not none
  standing = settling.standing_of(state, name, upload.head, is_listed, none)
    else panic("a record's standing is known")
  UploadView.of(number, upload, standing)
}

fn UploadView.of(number: Int, upload: Upload, standing: Standing?) -> UploadView {
  UploadView {
    number,
    accepted: upload.refusal() is none,
    rewind: upload.is_rewind(),
    reason: upload.refusal(),
    standing,
    size: upload.head.size,
    root: codec.hex(upload.head.root),
    signature: codec.hex(upload.signature),
    proof: upload.path.map(hash => codec.hex(hash)),
    segment: SegmentView {
      records: upload.leaf_count,
      bytes: upload.segment.blob.size,
      sha256: upload.segment.sha256,
    },
    pinned_before: upload.pinned_before.map(head => HeadView {
      size: head.size,
      root: codec.hex(head.root),
    }),
    received_at: upload.received_at,
  }
}

// Anyone may see an upload, so its view has nothing of a segment but its hash and its two sizes.
pub proof fn view_hides_the_rest(number: Int, a: Upload, b: Upload, standing: Standing?) {
  require (a.head, a.signature, a.path) == (b.head, b.signature, b.path)
  require (a.pinned_before, a.refusal(), a.received_at)
    == (b.pinned_before, b.refusal(), b.received_at)
  require (a.segment.sha256, a.segment.blob.size, a.leaf_count)
    == (b.segment.sha256, b.segment.blob.size, b.leaf_count)
  claim UploadView.of(number, a, standing) == UploadView.of(number, b, standing)
}
