// Checks a real tool against its approval and its saved copy.
import io
import system { any_path }
import ./contents { Digest }
import ./inventory { Inventory }
import ./policy { Evidence, Verdict }

// `sha256` is none if the tool couldn't be read.
pub data Inspection { sha256: Digest?, verdict: Verdict }

// `path` is where the search path has the tool called `name`, if anywhere.
pub fn inspect(approved: Inventory?, name: Str, path: Str?) -> Inspection {
  // A tool passes only by an approval of its own name and digest, and never by the digest alone.
  claim if result.verdict == :approved {
    result.sha256 is not none
      and approved?.approvals.get(name)?.sha256 == result.sha256
      and contents.are_equal returned true
  }

  file = path else return Inspection { sha256: none, verdict: :gone }
  var evidence = Evidence {
    approved_digest: approved?.approvals.get(name)?.sha256,
    digest: none,
    equals_saved_copy: false,
  }

  // What couldn't be read counts against the tool.
  gather(edit evidence, approved, file) catch _ {}
  Inspection { sha256: evidence.digest, verdict: policy.judge(evidence) }
}

fn gather(edit evidence: Evidence, approved: Inventory?, file: Str) {
  tool = io.open(any_path(file))
  digest = contents.digest(tool)
  evidence.digest = digest
  if approved is some(held) and evidence.approved_digest == digest {
    evidence.equals_saved_copy = contents.are_equal(tool, held.open_copy(digest))
  }
}
