// The file that a review was opened from, and is saved to.
import file_changes { Snapshot }
import io
import ./palette_file { Document }

pub type Source {
  path: Path,
  // The document as it was last read or saved here.
  pub readonly saved: Frozen<Document>,
  // What the file may hold if nothing else has changed it: the bytes of `saved`, and then those of
  // any failed saves that couldn't be taken back.
  expected: Frozen<List<Snapshot>>,
}

pub fn Source.open(path: Path) -> Source {
  bytes = io.read(path)
  Source {
    path,
    saved: Frozen.of(palette_file.parse(bytes)),
    expected: Frozen.of([Snapshot { bytes }]),
  }
}

// Whether a failed save may have left the file with something other than `saved`.
pub fn Source.is_in_doubt(self) -> Bool { @expected.size > 1 }

// Unless it overwrites, this fails with `changed` if something else has changed the file.
pub fn Source.save(edit self, document: Frozen<Document>, overwrites: Bool) {
  // Only a document that has been written whole counts as saved.
  claim if succeeds {
    identical(@saved, document)
      and not @is_in_doubt()
      and last Snapshot.replace_if_unchanged(_, path, contents, _) returned _
      and path == @path
      and contents == document.to_json().bytes
  } else {
    identical(@saved, old @saved)
  }

  // A pipe can be opened as a palette, but a second read of it would wait for ever.
  if io.stat(@path) is some(stat) and stat.kind is not :file { fail io.error(@path, :not_file) }

  found = file_changes.snapshot(@path)
  if not overwrites and not @expected.has(found) { fail io.error(@path, :changed) }

  bytes = document.to_json().into_bytes()
  found.replace_if_unchanged(@path, bytes) catch e {
    if e.reason is not :changed {
      written = Snapshot { bytes }
      as_cleanup(() => @take_back(written, found)) catch _ {
        @expected.edit_value(contents => contents.push(written))
      }
    }

    fail e
  }

  @expected = Frozen.of([Snapshot { bytes }])
  @saved = document
}

// A save can fail after it has replaced the file, since its last step is to sync the folder.
fn Source.take_back(self, written: Snapshot, found: Snapshot) {
  if written == found or file_changes.snapshot(@path) != written { return }
  match found.bytes {
    some(bytes) => written.replace_if_unchanged(@path, bytes)
    none => written.remove_if_unchanged(@path)
  }
}
