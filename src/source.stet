// The file that a review was opened from, and is saved to.
import file_changes { Snapshot }
import io
import ./palette_file { Document }

// `saved` is the document as it was last read or written here, and `snapshot` has those bytes.
pub type Source { path: Path, snapshot: Frozen<Snapshot>, pub readonly saved: Frozen<Document> }

pub fn Source.open(path: Path) -> Source {
  bytes = io.read(path)
  Source {
    path,
    saved: Frozen.of(palette_file.parse(bytes)),
    snapshot: Frozen.of(Snapshot { bytes }),
  }
}

// Unless it overwrites, this fails with `changed` if something else has changed the file.
pub fn Source.save(edit self, document: Frozen<Document>, overwrites: Bool) {
  bytes = document.to_json().into_bytes()
  if overwrites { io.save(@path, bytes) } else { @snapshot.replace_if_unchanged(@path, bytes) }
  @snapshot = Frozen.of(Snapshot { bytes })
  @saved = document
}
