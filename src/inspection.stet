// Checks a real tool against its approval and its saved copy.
import io
import system { any_path }
import ./contents { Digest }
import ./inventory { Inventory }
import ./policy { Evidence, Verdict }

// `sha256` is none if the tool couldn't be read.
pub data Inspection { sha256: Digest?, verdict: Verdict }

// `path` is where the search path has the tool called `name`, if anywhere.
pub fn inspect(approved: Inventory?, name: Str, path: Str?) -> Inspection {
  // A tool passes exactly when its own name's approval has its digest, and it was found equal to
  // the inventory's copy under that digest. The digest alone is never enough.
  claim (result.verdict == :approved)
    == (path is some(file)
      and approved is some(held)
      and result.sha256 is some(digest)
      and held.approvals.get(name)?.sha256 == digest
      and any contents.are_equal(tool, saved) returned true {
        is_file_at(tool, any_path(file)) and is_file_at(saved, held.path_of_copy(digest))
      })

  // Whatever the verdict, the digest is that of this tool.
  claim if result.sha256 is some(digest) {
    path is some(file) and any contents.digest(tool) returned found {
      is_file_at(tool, any_path(file)) and found == digest
    }
  }

  claim (result.verdict == :gone) == (path is none)
  claim never uses files except [files.read]

  file = path else return Inspection { sha256: none, verdict: :gone }
  var evidence = Evidence {
    approved_digest: approved?.approvals.get(name)?.sha256,
    digest: none,
    equals_saved_copy: false,
  }

  // What couldn't be read counts against the tool.
  gather(edit evidence, approved, file) catch _ {}
  Inspection { sha256: evidence.digest, verdict: policy.judge(evidence) }
}

spec fn is_file_at(file: io.File, path: Path) -> Bool { file.name == path.display() }

fn gather(edit evidence: Evidence, approved: Inventory?, file: Str) {
  tool = io.open(any_path(file))
  digest = contents.digest(tool)
  evidence.digest = digest
  if approved is some(held) and evidence.approved_digest == digest {
    evidence.equals_saved_copy = contents.are_equal(tool, io.open(held.path_of_copy(digest)))
  }
}
