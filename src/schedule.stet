// What's in the way of what.
import ../share/spans { Span }
import ./state { Run, Runs }

// This goes by an index, so that past seasons don't slow it.
pub fn runs_during(runs: Runs, span: Span) -> List<Run> {
  runs.all_by(it => it.ends).after(span.from).values().filter(run => run.span.overlaps(span))
}
